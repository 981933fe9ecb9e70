// The fields that the forms for a new clue and a saved one share.
import editing { Draft }
import text_search
import widgets/combobox { MultiSelect, Option }
import ../../src/writing { ClueForm, WrittenClue }
import ./layout { Field }
import ./needed_field { LastSave, NeededField }

pub view WordingFields(edit draft: Draft<ClueForm>) {
  <Field label="Title" value={edit @draft.title} required/>
  <div><label>"Clue" <textarea rows="6" value={edit @draft.text} required></textarea></label></div>
}

// `earlier` has the clues that may open this one.
pub view GateFields(
  edit draft: Draft<ClueForm>,
  earlier: [WrittenClue],
  last_save: LastSave = LastSave {},
) {
  live options = earlier.map(clue => Option { value: clue.id, label: clue.form.title })
  live sources = @draft.sources.value() else []
  live chosen = @options.filter(option => @sources.has(option.value))

  if not earlier.is_empty() {
    <SourcesField draft={edit @draft} options={@options} chosen={@chosen}/>
  }
  <NeededField draft={edit @draft} picked={@chosen.size} last_save={last_save}/>
}

view SourcesField(edit draft: Draft<ClueForm>, options: [Option], chosen: [Option]) {
  var search = ""

  <div class="stack tight">
    <label for="sources">"Opened by"</label>
    <MultiSelect
      id="sources"
      form-part={edit @draft.sources}
      form-problem={if not @search.is_blank() { "Pick a clue from the list, or empty this box." }}
      chosen={chosen}
      options={options.filter(option => text_search.contains(option.label, @search))}
      on.search={@search = value}
      on.change={@draft.sources.set(value.map(option => copy option.value))}
    />
    <small class="muted">
      "Choose from the clues before this one. With none, it's open from the start."
    </small>
  </div>
}
