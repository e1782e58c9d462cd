// Which diagrams of a revised passage each old one lives on as. NOTES.md has the rule in the same
// terms.
part proofs/living_on

import ./grammar { is_same }
import ./passage { Diagram, Passage }

// An old diagram lives on by the first of these that applies to it.
type Step =
  | stayed        // It's unchanged, at its position.
  | moved         // It's unchanged, at another.
  | retranslated  // A diagram is named alike.
  | renamed       // A twin is at its position.
  | dropped       // A diagram is named alike, though another already lives on as that one.

// For each revised diagram, returns its forebears: the positions of the old ones that live on as
// it.
pub fn forebears_in(before: Passage, after: Passage) -> List<List<Size>> {
  claim are_forebears(result, before, after)

  // Comparing every pair is slow, so it's done once for all of the steps.
  (olds, news) = (before.diagrams, after.diagrams)
  positions = List.filled_by(olds.size, at => Size(at))
  named_alike = List.filled_by(news.size, at => positions.filter(old_at => {
    olds[old_at].names == news[at].names and are_twins(olds[old_at], news[at])
  }))

  unchanged = List.filled_by(news.size, at => {
    named_alike[at].filter(old_at => olds[old_at].translation == news[at].translation)
  })

  var forebears = List.filled(news.size, List<Size>())
  for done, step in Step.all {
    invariant are_forebears_within(done, forebears, before, after)

    candidates = List.filled_by(news.size, at => match step {
      :stayed => unchanged[at].filter(old_at => old_at == at)
      :moved => unchanged[at]
      :retranslated | :dropped => named_alike[at]
      :renamed => positions.filter(old_at => old_at == at and are_twins(olds[old_at], news[at]))
    })

    next = after_step(step, forebears, candidates)
    proof step_follows_rule(before, after, done, forebears, candidates, next)
    forebears = next
  }

  forebears
}

// Adds each candidate that doesn't yet live on. A revised diagram that has a forebear is taken, and
// only a dropped one may join it.
fn after_step(step: Step, forebears: [List<Size>], candidates: [List<Size>]) -> List<List<Size>> {
  require forebears.size == candidates.size
  claim is_after_step(result, step, forebears, candidates)

  List.filled_by(forebears.size, at => {
    if not forebears[at].is_empty() and step is not :dropped { return forebears[at] }
    forebears[at] + candidates[at].filter(old_at => not forebears.any(it => it.has(old_at)))
  })
}

// Twins have the same heads, relations and parsings.
pub fn are_twins(a: Diagram, b: Diagram) -> Bool {
  a.nodes.size == b.nodes.size and every word, node in a.nodes {
    other = b.nodes[word]

    // Features may come in any order. They're usually in the same one, which `==` finds far sooner.
    node.head == other.head
      and node.relation == other.relation
      and (node.parsing == other.parsing or is_same(node.parsing, other.parsing))
  }
}

// The rest is the rule as claims state it, one pair of diagrams at a time.

pub spec fn lives_on(before: Passage, after: Passage, old_at: Int, at: Int) -> Bool {
  opaque

  claim if result {
    0 <= old_at < before.diagrams.size
      and 0 <= at < after.diagrams.size
      and are_twins(before.diagrams[old_at], after.diagrams[at])
  }

  lives_on_within(Step.all.size, before, after, old_at, at)
}

// Whether it lives on as that diagram by one of the first few steps.
spec fn lives_on_within(steps: Int, before: Passage, after: Passage, old_at: Int, at: Int) -> Bool {
  claim if result {
    0 <= old_at < before.diagrams.size
      and 0 <= at < after.diagrams.size
      and are_twins(before.diagrams[old_at], after.diagrams[at])
  }

  if steps <= 0 or steps > Step.all.size { return false }
  earlier = steps - 1
  step = Step.all[earlier]
  is_left_over = every other in 0..after.diagrams.size {
    not lives_on_within(earlier, before, after, old_at, other)
  }

  is_free = every other in 0..before.diagrams.size {
    not lives_on_within(earlier, before, after, other, at)
  }

  lives_on_within(earlier, before, after, old_at, at)
    or (is_candidate(step, before, after, old_at, at)
      and is_left_over
      and (is_free or step is :dropped))
}

spec fn is_candidate(step: Step, before: Passage, after: Passage, old_at: Int, at: Int) -> Bool {
  approved = before.diagrams.get(old_at) else return false
  diagram = after.diagrams.get(at) else return false
  match step {
    :stayed => old_at == at and is_unchanged(approved, diagram)
    :moved => is_unchanged(approved, diagram)
    :retranslated | :dropped => are_named_alike(approved, diagram)
    :renamed => old_at == at and are_twins(approved, diagram)
  }
}

spec fn are_named_alike(a: Diagram, b: Diagram) -> Bool { are_twins(a, b) and a.names == b.names }

spec fn is_unchanged(a: Diagram, b: Diagram) -> Bool {
  are_named_alike(a, b) and a.translation == b.translation
}

pub spec fn changes_no_diagram(before: Passage, after: Passage) -> Bool {
  before.diagrams.size == after.diagrams.size
    and every at, diagram in after.diagrams { is_unchanged(before.diagrams[at], diagram) }
}

pub spec fn is_added(before: Passage, after: Passage, at: Int) -> Bool {
  every old_at in 0..before.diagrams.size { not lives_on(before, after, old_at, at) }
}

pub spec fn are_forebears(all: [List<Size>], before: Passage, after: Passage) -> Bool {
  all.size == after.diagrams.size and every at, olds in all {
    every old_at: Size { olds.has(old_at) == lives_on(before, after, old_at, at) }
  }
}
