// A chart of how the leading teams' solves have added up.
import locale
import ../../src/standings { Standing }

// The lines are drawn in a square of this size, which is stretched to fit.
const size = 1000
const most_teams = 6

pub view RaceChart(standings: [Standing], starts: Moment) {
  live leaders = standings[..min(standings.size, most_teams)].filter(it => it.solved > 0)

  latest = @leaders.filter_map(it => it.reached_at).max() else return
  top = @leaders[0].solved

  <figure class="card stack">
    <h2>"The race so far"</h2>
    <div class="plot muted">
      <div class="counts"><small>"{top} solved"</small><small>"0"</small></div>
      <svg
        viewBox="0 0 {size} {size}"
        preserveAspectRatio="none"
        role="img"
        aria-label="Clues solved over time"
      >
        for i, team in reverse @leaders key team.team_id {
          // Each line is a little lower than the last, so that teams which are level all show.
          <path
            class="line series-{i}"
            transform="translate(0 {i * 12})"
            d={staircase(team.solves, starts, latest, top)}
          />
        }
      </svg>
      <div class="times">
        <small>{locale.date_time(starts)}</small><small>{locale.date_time(latest)}</small>
      </div>
    </div>
    <figcaption class="row">
      for i, team in @leaders key team.team_id {
        <span class="legend series-{i}">{team.team}</span>
      }
    </figcaption>
  </figure>
}

// Returns a path that goes up a step at each solve.
fn staircase(solves: [Moment], starts: Moment, latest: Moment, top: Int) -> Text {
  span = max((latest - starts).ms(), 1)
  var path = "M 0 {size}"
  for i, solve in solves {
    path.add(" H {(solve - starts).ms() * size / span} V {size - (i + 1) * size / top}")
  }

  "{path} H {size}"
}

test "a line steps up at each solve, and runs on to the edge" {
  starts = Moment.epoch() + 100h
  expect staircase([starts + 1h, starts + 6h], starts, starts + 10h, 4)
    == "M 0 1000 H 100 V 750 H 600 V 500 H 1000"
}
