// A map of how a hunt's clues lead to one another.
import unicode
import extra/zoomable { Zoomable }
import ./map_layout { Place, Spot, column_width, row_height }

pub data Stop {
  key id: Text,
  title: Text,
  note: Text,
  sources: List<Text>,
  link: Href,
  is_solved: Bool = false,
}

const box_width = 196
const box_height = 54
const most_height = 540

pub view TrailMap(stops: [Stop]) {
  live plan = map_layout.plan(stops.map(stop => Place { id: stop.id, sources: stop.sources }))

  <Zoomable label="Map of the hunt" class="map">
    <svg
      viewBox="0 0 {@plan.width} {@plan.height}"
      style.max-height="{min(@plan.height, most_height)}px"
    >
      for stop in stops {
        to = @plan.spots.get(stop.id) else continue
        for source in stops if stop.sources.has(source.id) {
          from = @plan.spots.get(source.id) else continue
          <Way from={from} to={to} is_walked={source.is_solved}/>
        }
      }
      for stop in stops {
        spot = @plan.spots.get(stop.id) else continue
        <StopBox stop={stop} spot={spot}/>
      }
    </svg>
  </Zoomable>
}

view Way(from: Spot, to: Spot, is_walked: Bool) {
  (start, end, middle) = (from.x + box_width / 2, to.x - box_width / 2, (from.x + to.x) / 2)

  // A way that skips a column arches, so that it doesn't seem to lead to the clue in between.
  lift = if to.x - from.x > column_width { row_height * 2 / 3 } else { 0 }

  <path
    class="way"
    class.walked={is_walked}
    d="M {start} {from.y} C {middle} {from.y - lift} {middle} {to.y - lift} {end} {to.y}"
  />
}

view StopBox(stop: Stop, spot: Spot) {
  // A link at the top of a view would be made as HTML, which an svg doesn't draw.
  <g class="stop" class.solved={stop.is_solved}>
    <a href={stop.link} aria-label="{stop.title} on the map">
      <rect
        x={spot.x - box_width / 2}
        y={spot.y - box_height / 2}
        width={box_width}
        height={box_height}
        rx="10"
      />
      <text class="stop-title" x={spot.x} y={spot.y - 3}>{unicode.truncate(stop.title, 21)}</text>
      <text class="stop-note" x={spot.x} y={spot.y + 16}>{stop.note}</text>
    </a>
  </g>
}
