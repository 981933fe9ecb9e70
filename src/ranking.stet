// How teams are ranked.
import ./counting { looser_test_counts_more }

// `reached_at` is when a team got to its number of solves. It's none if it has none.
pub data Score { solved: Size, reached_at: Moment? } where (solved == 0) == (reached_at is none)

// The solves may be in any order.
pub fn score(solves: [Moment]) -> Score {
  claim result.solved == solves.size
  claim every solve in solves { result.reached_at is some(last) and solve <= last }
  claim if result.reached_at is some(last) { solves.has(last) }

  Score { solved: solves.size, reached_at: solves.max() }
}

fn Score.beats(self, other: Score) -> Bool {
  if @solved != other.solved { return @solved > other.solved }
  @reached_at is some(own) and other.reached_at is some(theirs) and own < theirs
}

// Teams that are level share a rank, as in 1, 2, 2, 4.
pub fn rank(own: Score, all: [Score]) -> Int { 1 + all.count(other => other.beats(own)) }

// One team ranks above another exactly when it has solved more, or as many and got there first.
pub proof fn goes_by_solves_and_then_time(all: [Score], a: Score, b: Score) {
  require all.has(a) and all.has(b)
  claim (rank(a, all) < rank(b, all))
    == (a.solved > b.solved
      or (a.solved == b.solved
        and a.reached_at is some(first)
        and b.reached_at is some(second)
        and first < second))

  // Whoever beats the better of two teams also beats the other.
  if a.beats(b) {
    looser_test_counts_more(all, it => it.beats(a), it => it.beats(b))
  } else {
    looser_test_counts_more(all, it => it.beats(b), it => it.beats(a))
  }
}
