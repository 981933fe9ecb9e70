// "How many must be solved", which keeps its number while the clues that it counts are swapped.
import editing { Draft }
import ../../src/writing { ClueForm }

// This changes whenever the form is saved, or another tab saves a different number.
pub data LastSave { times_saved: Int = 0, needed: Int = 1 }

// A number that's waiting for more clues to be picked. It only stands until the next save.
data Waiting { number: Int, since: LastSave }

// The form saves the draft, and merges another tab's save into it. So the draft has to hold the
// number that's shown, which is never more than the clues that are picked.
pub view NeededField(edit draft: Draft<ClueForm>, picked: Int, last_save: LastSave) {
  var waiting: Waiting? = none
  live shown = @draft.needed.value() else 1

  // The number that was last chosen or saved. A swap changes `picked`, and leaves this alone.
  live wanted = if @waiting is some(it) and it.since == last_save { it.number } else { @shown }

  // This is a task since a save from another tab can change any of these too.
  task show_as_much_as_fits {
    restart on picked, @shown, last_save

    (number, fitting) = (@wanted, min(@wanted, max(picked, 1)))
    @waiting = if fitting < number { Waiting { number, since: last_save } } else { none }
    if fitting != @shown { @draft.needed.set(fitting) }
  }

  if picked > 1 {
    <label>
      "How many must be solved"
      <select value={edit @draft.needed} on.change={@waiting = none}>
        for count in 1..=picked {
          <option value={count}>
            if count == picked { "All {count}" } else { "Any {count} of the {picked}" }
          </option>
        }
      </select>
    </label>
  }
}
