import ./fixtures { answered, guess, monday, small_state }

// Exactly four weeks, from 1 March at 12:00, so that a fifth would begin at its very end.
const march = Details {
  title: "March Hunt",
  introduction: "",
  starts: monday + 3h,
  ends: monday + 3h + 672h,
  team_size: 3,
  help_per_week: 2,
}

fn noon_on(day: Int) -> Moment { march.starts + 24h * (day - 1) }

// Returns how many are allowed, and when more come.
fn outlook(details: Details, now: Moment) -> (Int, Moment?) {
  (allowed(Hunt { organizer_id: "olga", details, stage: :begun }, now), more_at(details, now))
}

test "requests come at the start, and every 168 hours before the end" {
  expect outlook(march, noon_on(1)) == (2, noon_on(8))
  expect outlook(march, noon_on(8) - 1ms) == (2, noon_on(8))
  expect outlook(march, noon_on(8)) == (4, noon_on(15))
  expect outlook(march, noon_on(22) - 1ms) == (6, noon_on(22))
  expect outlook(march, noon_on(each(22, 29, 9_999))) == (8, none)

  longer = Details { ..march, ends: noon_on(29) + 1ms }
  expect outlook(longer, noon_on(22)) == (8, noon_on(29))
  expect outlook(longer, noon_on(29)) == (10, none)
}

test "a hunt that has begun has had its first week, however short it was or early the clock is" {
  expect outlook(Details { ..march, ends: march.starts }, noon_on(9)) == (2, none)
  expect outlook(march, noon_on(-20)) == (2, noon_on(8))
}

test "none come at 0 a week, or before the hunt has begun" {
  expect outlook(Details { ..march, help_per_week: 0 }, noon_on(9)) == (0, none)
  expect allowed(Hunt { organizer_id: "olga", details: march, stage: :published }, noon_on(9)) == 0
}

test "an answered request is given back only if it was asked later than the solve" {
  var db = small_state()
  (delay, is_used) = each((-1ms, true), (0s, true), (1ms, false))
  db.guesses.insert(("hunt", "bell", "ring", "owls"), guess("ann", noon_on(2)))
  db.requests.insert(("hunt", "owls", "bell", "first"), answered(noon_on(2) + delay))
  expect used(db, "hunt", "owls") == Int(is_used)
}
