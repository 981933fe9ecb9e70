// A clue's picture, as a player studies it and as the organizer chooses it.
import uploads
import extra/zoomable { Zoomable }
import ../../src/pictures
import ../../src/writing { WrittenClue }

pub view Picture(hunt_id: Str, clue_id: Str, version: Int) {
  <Zoomable label="The clue's picture" class="picture">
    <img src="/pictures/{hunt_id}/{clue_id}?version={version}" alt="The clue's picture"/>
  </Zoomable>
}

pub view PictureCard(hunt_id: Str, clue: WrittenClue) {
  action choose(files: List<File>) {
    queue if running

    file = files.first() else return
    _ = await uploads.send(file, () => await Server.pictures.set(hunt_id, clue.id, file))
  }

  <uploads.DropZone class="card stack" on.files={choose(value)}>
    <h3>"Picture"</h3>
    if clue.picture is some(version) {
      <Picture hunt_id={hunt_id} clue_id={clue.id} version={version}/>
    }
    <small class="muted">
      "It can be up to 5 MB. Teams get the file as it is, with any location that a camera saved in it."
    </small>
    <uploads.UploadList/>
    <div class="row">
      <uploads.FileButton accept="image/*" multiple={false} on.files={choose(value)}>
        "Choose a picture"
      </uploads.FileButton>
      if clue.picture is not none {
        <button class="ghost" on.click={await Server.pictures.remove(hunt_id, clue.id)}>
          "Remove the picture"
        </button>
      }
    </div>
  </uploads.DropZone>
}
