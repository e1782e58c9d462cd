// Why `forebears_in` follows the rule for living on.
part of living_on

spec fn are_forebears_within(
  steps: Int,
  all: [List<Size>],
  before: Passage,
  after: Passage,
) -> Bool {
  all.size == after.diagrams.size and every at, olds in all {
    every old_at: Size {
      olds.has(old_at) == lives_on_within(steps, before, after, old_at, at)
    }
  }
}

spec fn is_after_step(
  all: [List<Size>],
  step: Step,
  forebears: [List<Size>],
  candidates: [List<Size>],
) -> Bool {
  all.size == forebears.size == candidates.size and every at, olds in all {
    every old_at: Size {
      olds.has(old_at)
        == (forebears[at].has(old_at)
          or (candidates[at].has(old_at)
            and (forebears[at].is_empty() or step is :dropped)
            and not forebears.any(it => it.has(old_at))))
    }
  }
}

proof fn step_follows_rule(
  before: Passage,
  after: Passage,
  done: Size,
  forebears: [List<Size>],
  candidates: [List<Size>],
  next: [List<Size>],
) {
  require done < Step.all.size, are_forebears_within(done, forebears, before, after)
  require is_after_step(next, Step.all[done], forebears, candidates)
  require every at, olds in candidates {
    every old_at: Size {
      olds.has(old_at) == is_candidate(Step.all[done], before, after, old_at, at)
    }
  }

  claim are_forebears_within(done + 1, next, before, after)

  prove every at, olds in forebears {
    olds.is_empty() or lives_on_within(done, before, after, olds[0], at)
  }
}

// If no diagram is changed, each one stays, and the later steps have nothing left to match.
pub proof fn unchanged_diagrams_stay(before: Passage, after: Passage) {
  require changes_no_diagram(before, after)
  claim every old_at in 0..before.diagrams.size {
    every at in 0..after.diagrams.size { lives_on(before, after, old_at, at) == (old_at == at) }
  }
}
