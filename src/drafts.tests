import ./samples

// Builds the sample about the light, after an edit.
fn edited(change: fn(edit Draft)) -> Passage {
  var draft = samples.draft(samples.light_json)
  change(edit draft)
  Passage(draft)
}

test "a node takes its word's only reading, or the one that it names in any order" {
  passage =
    edited(draft => draft.diagrams[0].nodes[0].parsing = [:neuter, :singular, :accusative, :noun])
  expect passage.diagrams[0].nodes[0].parsing == passage.words[0].readings[1]
  expect passage.diagrams[0].nodes[2].parsing == passage.words[2].readings[0]
}

test "each reading has a part of speech, and isn't part of another" {
  expect edited(draft => draft.words[2].readings = [[:accusative]]) fails :no_part_of_speech(2)
  expect edited(draft => draft.words[0].readings = [
    [:noun],
    [:noun, :dative],
  ]) fails :overlapping_readings(0)
}

test "a word can't be both positive and comparative, in readings that are otherwise alike" {
  both: Readings = [[:adverb], [:adverb, :comparative]]
  expect edited(draft => draft.words[2].readings = both) fails :overlapping_readings(2)
}

test "a diagram has each word exactly once" {
  expect edited(draft => draft.diagrams[1].nodes.truncate(3)) fails :wrong_size(1)
  extra = DraftNode { head: 1, relation: :particle }
  expect edited(draft => draft.diagrams[1].nodes.push(extra)) fails :wrong_size(1)
}

test "a diagram uses only listed readings, and says which" {
  expect edited(draft => draft.diagrams[1].nodes[0].parsing = none) fails :unlisted_parsing(1, 0)
  expect edited(draft => draft.diagrams[1].nodes[2].parsing = [:noun]) fails :unlisted_parsing(1, 2)
}

test "a diagram has one main verb, which is a verb and has no head" {
  participle = DraftNode { parsing: samples.light().words[3].readings[0], relation: :main_verb }
  expect edited(draft => draft.diagrams[0].nodes[3] = participle) fails :not_one_main_verb(0)
  expect edited(draft => draft.diagrams[0].nodes[2].relation = :main_verb) fails :not_a_verb(0, 2)
  expect edited(draft => draft.diagrams[0].nodes[1].head = 0) fails :bad_head(0, 1)
}

test "every other word depends on another word of the sentence" {
  head: Size? = each(none, 2, 4)
  expect edited(draft => draft.diagrams[0].nodes[2].head = head) fails :bad_head(0, 2)
}

test "the heads can't go round in a circle" {
  expect edited(draft => draft.diagrams[1].nodes[2].head = 3) fails :cut_off(1, 2)
}

test "a chain as long as the sentence still leads to the main verb" {
  passage = edited(draft => draft.diagrams[0].nodes[2].head = 3)
  expect passage.diagrams[0].nodes.map(node => node.head) == [1, none, 3, 0]
}
