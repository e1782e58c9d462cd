import random
import ./catalog { Catalog }
import ./model
import ./passage { Draft }
import ./samples { Twin, love_draft, love_named, named }

fn may_revise(change: fn(edit Draft)) -> Bool {
  var draft = samples.draft(samples.light_json)
  change(edit draft)
  revised(samples.light(), Passage(draft)) is not none
}

test "a revision may add and reorder diagrams, and change what describes them" {
  expect may_revise(draft => draft.diagrams.reverse())
  expect may_revise(draft => draft.diagrams.push(draft.diagrams[0]))
  expect may_revise(draft => draft.diagrams[0].translation = "Light shines.")
  expect may_revise(draft => draft.diagrams[0].nodes[3].construction = "temporal participle")
  expect may_revise(draft => draft.words[0].readings.truncate(1))  // No diagram uses the second.
}

test "it may not drop or alter a diagram" {
  expect not may_revise(draft => draft.diagrams.truncate(1))
  expect not may_revise(draft => draft.diagrams[0].nodes[3].head = 1)
  expect not may_revise(draft => draft.diagrams[0].nodes[3].relation = :adverbial)
  expect not may_revise(draft => draft.diagrams[0].nodes[0].parsing = draft.words[0].readings[1])
  expect not keeps_diagrams(samples.light(), samples.wept())
  expect revised(samples.light(), samples.wept()) is none
}

test "a diagram is withdrawn if its place is gone, or another lives on there" {
  after: List<Text> = each(["a"], ["b"], ["c", "a"], ["b", "c"])
  expect revised(love_named(["a", "b"]), love_named(after)) is none
}

test "a diagram can't be renamed and moved at once" {
  expect not may_revise(draft => {
    draft.diagrams[0].nodes[3].construction = "temporal participle"
    draft.diagrams.reverse()
  })
}

test "a diagram can't be renamed as it gains a twin, even a copy of one that has moved" {
  after: List<Text> = each(["c", "b", "d"], ["c", "b", "b"], ["c", "d", "b"])
  expect revised(love_named(["a", "b"]), love_named(after)) is none
}

test "it can be renamed and translated anew as another kind of diagram is added" {
  var one = samples.draft(samples.light_json), both = samples.draft(samples.light_json)
  one.diagrams.truncate(1)
  both.diagrams[0].nodes[3].construction = "temporal participle"
  both.diagrams[0].translation = "Light shines."
  expect revised(Passage(one), Passage(both)) is not none
}

// The marks on Χριστοῦ in each diagram, after these versions of its names.
fn marks_after(versions: [List<Text>]) -> List<List<Size>> {
  var passage = love_named(versions[0])
  for names in versions[1..] {
    passage = revised(passage, love_named(names)) else panic("each revision is allowed")
  }

  passage.diagrams.map(it => it.marks[3])
}

test "marks follow their diagrams, and don't pile up as names are corrected" {
  expect marks_after([["a", "b"], ["b", "a"]]) == [[1], [0]]
  expect marks_after([["a", "b"], ["a", "c"], ["b", "c"], ["b", ""]]) == [[0], [1]]
}

test "a version that hasn't inherited the marks doesn't keep the diagrams" {
  expect not keeps_diagrams(love_named(["a", "b"]), love_named(["a", "a"]))
}

// A short run of the model seldom draws this.
test "diagrams that have become alike each keep their students when one is dropped" {
  expect marks_after([["a", "b"], ["c", "c"], ["c"]]) == [[0, 1, 2]]
}

// What the instructor means by a diagram, however they spell or translate it.
data Meant { meaning: Int, twin: Twin }

fn Meant.new(meaning: Int) -> Meant {
  Meant { meaning, twin: Twin { name: "name {meaning}", translation: "translation {meaning}" } }
}

fn passage_of(all: [Meant]) -> Passage { Passage(love_draft(all.map(it => it.twin))) }

// The attempt of a student who has given Χριστοῦ this name.
fn choosing(passage: Passage, name: Str) -> Attempt {
  var attempt = Attempt()
  expect attempt.answer(Catalog(), passage, named(3, name)) is :accepted
  attempt
}

fn open_to(attempt: Attempt, passage: Passage) -> List<Bool> {
  passage.diagrams.map(it => is_open(it, attempt.answers))
}

test "a revision is refused, or leaves each student with the reading that they meant" (seed: u32) {
  var rng = random.new(seed), all = List.filled_by(1 + rng.below(3), meaning => Meant(meaning))
  var passage = passage_of(all)
  attempts = all.map(it => choosing(passage, it.twin.name))
  for _ in 0..8 {
    var edited = copy all
    edits = 1 + rng.below(3)
    for _ in 0..edits {
      at = rng.below(edited.size)
      match rng.below(4) {
        0 => edited[at].twin.name.add(" mended")
        1 => edited[at].twin.translation.add(" mended")
        2 => rng.shuffle(edit edited)
        else => edited.insert(rng.below(edited.size + 1), Meant(edited.size))
      }
    }

    latest = revised(passage, passage_of(edited)) else {
      expect edits > 1  // Any one of them is allowed.
      continue
    }

    passage = latest
    all = edited
    for meaning, attempt in attempts {
      expect open_to(attempt, passage) == all.map(it => it.meaning == meaning)
    }
  }
}

test "saving, moving and adding diagrams opens none that was ruled out, however alike they are" (
  seed: u32,
) {
  var rng = random.new(seed), all = List.filled_by(2 + rng.below(3), meaning => Meant(meaning))
  var passage = passage_of(all)
  attempts = all.map(it => choosing(passage, it.twin.name))
  for edit it in all {
    it.twin.name = model.pick(edit rng, ["", "alike", it.twin.name])
  }

  for _ in 0..6 {
    passage = revised(passage, passage_of(all)) else panic("each revision is allowed")
    for meaning, attempt in attempts {
      expect open_to(attempt, passage) == all.map(it => it.meaning == meaning)
    }

    match rng.below(3) {
      0 => rng.shuffle(edit all)
      1 => all.insert(rng.below(all.size + 1), Meant(all.size))
      else => {}
    }
  }
}
