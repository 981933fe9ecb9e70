// The pieces that describe a hunt, wherever it's shown or edited.
import editing { Draft }
import locale
import ../../src/rows { Details, Phase }
import ./layout { Field }

pub view PhaseBadge(phase: Phase) {
  match phase {
    :draft => <span class="badge">"Draft"</span>
    :upcoming => <span class="badge warning">"Coming up"</span>
    :running => <span class="badge success">"Under way"</span>
    :ended => <span class="badge">"Ended"</span>
  }
}

pub fn dates(details: Details) -> Text {
  "{locale.moment_date(details.starts)} to {locale.moment_date(details.ends)}"
}

pub view DetailsFields(edit draft: Draft<Details>, has_begun: Bool = false) {
  <Field label="Title" value={edit @draft.title} required/>
  <div>
    <label>
      "Introduction"
      <textarea
        rows="4"
        placeholder="Set the scene, and give any house rules."
        value={edit @draft.introduction}
      ></textarea>
    </label>
  </div>
  <div class="field-row">
    <Field
      label="Starts"
      type="datetime-local"
      value={edit @draft.starts}
      disabled={has_begun}
      required
    />
    <Field label="Ends" type="datetime-local" value={edit @draft.ends} required/>
    <Field label="Most players on a team" type="number" value={edit @draft.team_size} required/>
    <Field label="Help requests a week" type="number" value={edit @draft.help_per_week} required/>
  </div>
}
