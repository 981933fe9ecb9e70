// Where each clue goes on a map of the hunt. A clue is one column to the right of the furthest that
// leads to it, and each column is centered.

pub data Place { id: Text, sources: List<Text> }

// The middle of a clue's box.
pub data Spot { x: Int, y: Int }

pub data Plan { width: Int, height: Int, spots: Map<Text, Spot> }

pub const column_width = 270
pub const row_height = 76

// Each place has to come after its sources.
pub fn plan(places: [Place]) -> Plan {
  columns = into_columns(places)
  width = columns.size * column_width
  height = ((columns.map(it => it.size).max() else 0) + 1) * row_height
  var spots = Map<Text, Spot>()
  for across, ids in columns {
    for down, id in ids {
      spots[id] = Spot {
        x: centered(across, columns.size, column_width, width),
        y: centered(down, ids.size, row_height, height),
      }
    }
  }

  Plan { width, height, spots }
}

fn into_columns(places: [Place]) -> List<List<Text>> {
  var columns = List<List<Text>>(), column_of = Map<Text, Int>()
  for place in places {
    column = (place.sources.filter_map(source => column_of.get(source)).max() else -1) + 1
    if column == columns.size { columns.push([]) }
    columns[column].push(place.id)
    column_of[place.id] = column
  }

  columns
}

fn centered(index: Int, count: Int, step: Int, room: Int) -> Int {
  (room + (2 * index + 1 - count) * step) / 2
}

test "a clue is placed past its furthest source, and columns are centered" {
  found = plan([
    Place { id: "a", sources: [] },
    Place { id: "b", sources: ["a"] },
    Place { id: "c", sources: [] },
    Place { id: "d", sources: ["b", "c"] },
  ])

  expect (found.width, found.height) == (810, 228)
  expect found.spots.map((id, spot) => "{id} {spot.x} {spot.y}")
    == ["a 135 76", "c 135 152", "b 405 114", "d 675 114"]
}
