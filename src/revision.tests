import ./passage { Draft }
import ./samples

fn may_revise(change: fn(edit Draft)) -> Bool {
  var draft = samples.draft(samples.light_json)
  change(edit draft)
  keeps_diagrams(samples.light(), Passage(draft))
}

test "a revision may add and reorder diagrams, and change what describes them" {
  expect may_revise(draft => draft.diagrams.reverse())
  expect may_revise(draft => draft.diagrams.push(draft.diagrams[0]))
  expect may_revise(draft => draft.diagrams[0].translation = "Light shines.")
  expect may_revise(draft => draft.diagrams[0].nodes[3].construction = "temporal participle")
  expect may_revise(draft => draft.words[0].readings.truncate(1))  // No diagram uses the second.
}

test "it may not drop or alter a diagram" {
  expect not may_revise(draft => draft.diagrams.truncate(1))
  expect not may_revise(draft => draft.diagrams[0].nodes[3].head = 1)
  expect not may_revise(draft => draft.diagrams[0].nodes[3].relation = :adverbial)
  expect not may_revise(draft => draft.diagrams[0].nodes[0].parsing = draft.words[0].readings[1])
  expect not keeps_diagrams(samples.light(), samples.wept())
}
