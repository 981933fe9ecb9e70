// Where the organizer goes through the wrong guesses, and accepts or dismisses them.
import locale
import extra/data_table { DataTable, FilterOption, Query }
import widgets/relative_time { RelativeTime }
import widgets/tabs
import ../../src/review { Pick, Pile, WrongGuess }
import ../../src/writing { WrittenClue }
import ./accept_dialog { AcceptDialog, Proposal }
import ./hunt_layout { HuntLayout }

view Review(
  hunt_id: Text,
  edit pile: Pile = :waiting,
  edit search: Text = "",
  edit filter: Text = "",
  edit sort: Text = "",
  edit page: Int = 1,
  edit page_size: Int = 25,
) at "/hunts/{hunt_id}/review" in HuntLayout {
  // An awaited call can only use the screen's parameters, so it can't be given `@query`.
  live found =
    await Server.review.list(hunt_id, @pile, query_for(@search, @filter, @sort, @page, @page_size))
  live query = query_for(@search, @filter, @sort, @page, @page_size)
  live clues = await Server.writing.list(hunt_id)
  live columns =
    columns_for(@clues.map(clue => FilterOption { value: clue.id, label: clue.form.title }))
  live table = data_table.table(
    @found.rows,
    guess => guess.id,
    @columns,
    @query,
    default_sort: "-teams",
    selectable: true,
    server_total: @found.total,
    is_loading: @found.query != @query,
    on.query: (@search, @filter, @sort, @page, @page_size) = value.parts(),
  )
  live verb = if @pile is :waiting { "Dismiss" } else { "Restore" }
  var proposal: Proposal? = none

  fn propose(guess: WrongGuess) {
    @proposal = Proposal { clue_id: guess.clue_id, clue: guess.clue, text: guess.text }
  }

  fn move(guesses: [WrongGuess]) {
    picks = guesses.map(it => Pick { clue_id: it.clue_id, text: it.text })
    await Server.review.move_to(
      hunt_id,
      if @pile is :waiting { :dismissed } else { :waiting },
      picks,
    )
    @table.clear_selection()
  }

  <title>"Wrong guesses"</title>
  <header>
    <hgroup>
      <h2>"Wrong guesses"</h2>
      <p>
        "If one ought to be right, accept it. Each team gets credit from when it first sent it."
      </p>
    </hgroup>
    <tabs.Tabs
      id="piles"
      aria-label="Piles"
      items={Pile.all}
      selected={@pile}
      on.select={
        @pile = value
        @page = 1
        @table.clear_selection()
      }
    >
      view label(it) {
        if it is :waiting { "To review" } else { "Dismissed" }
      }
    </tabs.Tabs>
  </header>
  <tabs.Panel id="piles" class="card">
    <DataTable
      table={@table}
      label="Wrong guesses"
      empty="There are no guesses here."
      class="ledger"
    >
      view buttons() {
        if not @table.selected.is_empty() {
          <button on.click={await move(@table.rows_when_selected())}>
            "{@verb} {@table.selected.size} selected"
          </button>
        }
      }
      view cell(guess, field) {
        if field == "actions" {
          <Verdicts
            guess={guess}
            verb={@verb}
            on.accept={propose(guess)}
            on.move={await move([copy guess])}
          />
        } else {
          <GuessCell guess={guess} field={field} clues={@clues}/>
        }
      }
    </DataTable>
  </tabs.Panel>
  if @proposal is some(proposal) {
    <AcceptDialog hunt_id={hunt_id} proposal={proposal} on.close={@proposal = none}/>
  }
}

fn query_for(search: Str, filter: Str, sort: Str, page: Int, page_size: Int) -> Query {
  Query { search, filter, sort, page, page_size }
}

fn columns_for(clues: [FilterOption]) -> List<data_table.Column> {
  [
    data_table.column("text", "Guess", cell_class: "wrap"),
    data_table.column("answers", "Accepted answers", cell_class: "wrap", has_data: false),
    data_table.column("clue", "Clue", options: clues, cell_class: "wrap"),
    data_table.column("teams", "Sent by", cell_class: "wrap"),
    data_table.column("first_sent", "First sent"),
    data_table.actions_column("Decide", width: 180),
  ]
}

view GuessCell(guess: WrongGuess, field: Str, clues: [WrittenClue]) {
  match field {
    "text" => <span class="phrase">{guess.text}</span>
    "answers" => if clues.first_where(it => it.id == guess.clue_id) is some(clue) {
      <div class="row answers">
        for answer in clue.answers { <span class="phrase">{answer.text}</span> }
      </div>
    }
    "clue" => "{guess.clue}"
    "teams" if guess.teams.size > 3 => "{guess.teams[0]} and {guess.teams.size - 1} other teams"
    "teams" => "{locale.list(guess.teams)}"
    else => <RelativeTime at={guess.first_sent} is_past={true}/>
  }
}

view Verdicts(guess: WrongGuess, verb: Str, on.accept, on.move) {
  subject = "{guess.text} for {guess.clue}"

  <div class="verdicts">
    <button class="small" aria-label="Accept {subject}" on.click={on.accept()}>"Accept…"</button>
    <button class="ghost small" aria-label="{verb} {subject}" on.click={await on.move()}>
      {verb}
    </button>
  </div>
}
