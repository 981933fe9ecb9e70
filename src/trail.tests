import ./fixtures { step }

fn is_opened_by(gate: Gate, solved: List<Text>) -> Bool { gate.is_met(Set.of(solved)) }

test "any two of three open a clue, and other solves don't help" {
  gate = Gate { needed: 2, sources: ["a", "b", "c"] }
  expect is_opened_by(gate, ["a", "c"]) and is_opened_by(gate, ["c", "b", "a"])
  expect not is_opened_by(gate, []) and not is_opened_by(gate, ["b", "x", "y"])
}

expect is_opened_by(Gate {}, [])

test "a clue can't wait for itself, a later clue or one that isn't there" {
  expect first_out_of_order([step("a"), step("b", ["a"]), step("c", ["b", "a"])]) is none
  expect first_out_of_order([step("a"), step("b", [each("b", "c", "x")]), step("c")]) == 1
}
