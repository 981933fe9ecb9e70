// The fields that the forms for a new clue and a saved one share.
import editing { Draft }
import text_search
import widgets/combobox { MultiSelect, Option }
import ../../src/writing { ClueForm, WrittenClue }
import ./layout { Field }

pub view WordingFields(edit draft: Draft<ClueForm>) {
  <Field label="Title" value={edit @draft.title} required/>
  <div><label>"Clue" <textarea rows="6" value={edit @draft.text} required></textarea></label></div>
}

// `earlier` has the clues that may open this one. The draft always has the condition that's shown.
// So while too few clues are picked for the number that was chosen, that waits in `set_aside`.
pub view GateFields(edit draft: Draft<ClueForm>, edit set_aside: Int?, earlier: [WrittenClue]) {
  live options = earlier.map(clue => Option { value: clue.id, label: clue.form.title })
  live sources = @draft.sources.value() else []
  live chosen = @options.filter(option => @sources.has(option.value))
  live needed = @draft.needed.value() else 1

  // This is a task since a save from another tab can change either of these too.
  task fit_the_number {
    restart on @chosen.size, @needed

    wanted = @set_aside else @needed
    fitting = min(wanted, max(@chosen.size, 1))
    @set_aside = if fitting < wanted { wanted } else { none }
    if fitting != @needed { @draft.needed.set(fitting) }
  }

  if not earlier.is_empty() {
    <SourcesField draft={edit @draft} options={@options} chosen={@chosen}/>
  }
  if @chosen.size > 1 {
    <label>
      "How many must be solved"
      <select value={edit @draft.needed} on.change={@set_aside = none}>
        for count in 1..=@chosen.size {
          <option value={count}>
            if count == @chosen.size { "All {count}" } else { "Any {count} of the {@chosen.size}" }
          </option>
        }
      </select>
    </label>
  }
}

view SourcesField(edit draft: Draft<ClueForm>, options: [Option], chosen: [Option]) {
  var search = ""

  <div class="stack tight">
    <label for="sources">"Opened by"</label>
    <MultiSelect
      id="sources"
      form-part={edit @draft.sources}
      form-problem={if not @search.is_blank() { "Pick a clue from the list, or empty this box." }}
      chosen={chosen}
      options={options.filter(option => text_search.contains(option.label, @search))}
      on.search={@search = value}
      on.change={@draft.sources.set(value.map(option => copy option.value))}
    />
    <small class="muted">
      "Choose from the clues before this one. With none, it's open from the start."
    </small>
  </div>
}
