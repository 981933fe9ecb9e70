// The shape of a hunt: the order of its clues, and what opens each one. Clues go by their ids.

// A clue opens once `needed` of its `sources` are solved. One that needs none opens at the start.
pub data Gate { needed: Int = 0, sources: List<Text> = [] } where 0 <= needed <= sources.size

pub data Step { clue_id: Text, gate: Gate }

pub data Trail { steps: List<Step> = [] } where first_out_of_order(steps) is none

pub fn Gate.is_met(self, solved: Set<Text>) -> Bool {
  // A team may leave out just as many sources as the gate has to spare.
  claim result == (@sources.count(source => not solved.has(source)) <= @sources.size - @needed)

  @sources.count(source => solved.has(source)) >= @needed
}

// Returns the position of the first step that has a source which doesn't come before it.
pub fn first_out_of_order(steps: [Step]) -> Size? {
  claim (result is none) == every at in 0..steps.size { follows_its_sources(steps, at) }
  claim if result is some(at) { at < steps.size }

  for at in 0..steps.size {
    if not follows_its_sources(steps, at) { return at }
  }

  none
}

fn follows_its_sources(steps: [Step], at: Size) -> Bool {
  require at < steps.size

  steps[at].gate.sources.all(source => steps[..at].any(step => step.clue_id == source))
}

pub proof fn Trail.has_every_source(self) {
  claim every step in @steps {
    every source in step.gate.sources { has_clue(@steps, source) }
  }

  prove every at in 0..@steps.size { follows_its_sources(@steps, at) }
}

// A clue that was named twice would count twice when it was solved.
pub spec fn has_no_repeats(steps: [Step]) -> Bool {
  steps.all_distinct(step => step.clue_id)
    and every step in steps { step.gate.sources.all_distinct(id => id) }
}

pub fn Trail.repeats_a_clue(self) -> Bool {
  claim result != has_no_repeats(@steps)

  has_repeat(@clue_ids()) or @steps.any(step => has_repeat(step.gate.sources))
}

fn has_repeat(clue_ids: [Text]) -> Bool {
  claim result != clue_ids.all_distinct(id => id)

  for at, id in clue_ids {
    if clue_ids[..at].has(id) { return true }
  }

  false
}

pub fn Trail.clue_ids(self) -> List<Text> { @steps.map(step => copy step.clue_id) }

pub spec fn has_clue(steps: [Step], clue_id: Str) -> Bool {
  any step in steps { step.clue_id == clue_id }
}

pub proof fn reordering_keeps_the_clues(steps: [Step], was: [Step]) {
  require is_permutation(steps, was)
  claim if has_no_repeats(was) { has_no_repeats(steps) }
  claim every step in steps { was.has(step) }
  claim every step in was { has_clue(steps, step.clue_id) }

  permutation_distinct(steps, was, step => step.clue_id)
}

pub fn Trail.position(self, clue_id: Str) -> Size? {
  @steps.find_where(step => step.clue_id == clue_id)
}
