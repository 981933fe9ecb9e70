// The fields that the forms for a new clue and a saved one share.
import editing { Draft }
import text_search
import widgets/combobox { MultiSelect, Option }
import ../../src/writing { ClueForm, WrittenClue }
import ./layout { Field }

pub view WordingFields(edit draft: Draft<ClueForm>) {
  <Field label="Title" value={edit @draft.title} required/>
  <div><label>"Clue" <textarea rows="6" value={edit @draft.text} required></textarea></label></div>
}

// `earlier` has the clues that may open this one.
pub view GateFields(edit draft: Draft<ClueForm>, earlier: [WrittenClue]) {
  var search = ""
  live options = earlier.map(clue => Option { value: clue.id, label: clue.form.title })
  live sources = @draft.sources.value() else []
  live chosen = @options.filter(option => @sources.has(option.value))

  fn choose(picked: List<Option>) {
    @draft.sources.set(picked.map(option => copy option.value))
    @draft.needed.set((@draft.needed.value() else 1).clamp(1, max(picked.size, 1)))
  }

  if not earlier.is_empty() {
    <div class="stack tight">
      <label for="sources">"Opened by"</label>
      <MultiSelect
        id="sources"
        form-part={edit @draft.sources}
        form-problem={if not @search.is_blank() { "Pick a clue from the list, or empty this box." }}
        chosen={@chosen}
        options={@options.filter(option => text_search.contains(option.label, @search))}
        on.search={@search = value}
        on.change={choose(value)}
      />
      <small class="muted">
        "Choose from the clues before this one. With none, it's open from the start."
      </small>
    </div>
  }
  if @chosen.size > 1 {
    <label>
      "How many must be solved"
      <select value={edit @draft.needed}>
        for count in 1..=@chosen.size {
          <option value={count}>
            if count == @chosen.size { "All {count}" } else { "Any {count} of the {@chosen.size}" }
          </option>
        }
      </select>
    </label>
  }
}
