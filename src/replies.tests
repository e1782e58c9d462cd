// These tests change a small library at random, under a student who is working in it. What they
// expect is worked out from the drafts that are in it, by reading all of them.
import random
import ./grammar { Feature, Parsing }
import ./model { pick }
import ./passage { Draft, DraftDiagram, DraftNode, Passage, Word }
import ./samples { ann, form }

// Each row is one form. The second differs from the first by an accent, and the third begins it.
const spellings: List<List<Text>> = [["φῶς", "Φῶς.", "φω\u{342}ς"], ["φώς", "φὼς"], ["φῶ"]]

// Some leave out their number. Their features come in any order.
fn random_reading(edit rng: random.Rng, case: Feature) -> Parsing {
  var features: List<Feature> = [pick(edit rng, [Feature.noun, :adjective]), case]
  if rng.below(3) > 0 { features.push(pick(edit rng, [Feature.singular, :plural])) }
  if rng.below(3) == 0 { features.push(:superlative) }
  rng.shuffle(edit features)
  features
}

const cases = [Feature.nominative, :genitive, :dative]

// A verb and two particles, so any of these may revise another, and any other form is a mistake.
fn random_draft(edit rng: random.Rng) -> Draft {
  var words: List<Word> = [Word { text: "ἔστιν", readings: [[:verb]] }]
  var nodes: List<DraftNode> = [DraftNode { relation: :main_verb }]
  for _ in 0..2 {
    var readings: List<Parsing> = [[:particle]]
    for case in cases {
      if rng.below(3) == 0 { readings.push(random_reading(edit rng, case)) }
    }

    words.push(Word { text: pick(edit rng, pick(edit rng, spellings)), readings })
    nodes.push(DraftNode { parsing: [:particle], head: 0, relation: :particle })
  }

  Draft { reference: "random", words, diagrams: [DraftDiagram { nodes }] }
}

// Adds, revises or removes a passage.
fn change_library(edit rng: random.Rng, edit state: State, edit drafts: Map<Text, Draft>) {
  id = "{rng.below(5)}"
  if rng.below(3) == 0 {
    _ = drafts.swap_remove(id)
    state.remove_passage(id)
  } else {
    drafts[id] = random_draft(edit rng)
    state.passages.put(id, Passage(drafts[id]))
  }
}

fn could_have(reading: Parsing, said: Parsing) -> Bool {
  leaves_out_number = reading.size > 1 and not reading.any(it => it.category is :number)
  said.all(it => reading.has(it) or (it.category is :number and leaves_out_number))
}

test "a form is impossible exactly when no passage now lists a reading that could have it" (
  seed: u32,
) {
  var rng = random.new(seed), state = State {}, drafts = Map<Text, Draft>()
  for _ in 0..20 {
    change_library(edit rng, edit state, edit drafts)
    for id, draft in drafts {
      if not state.attempts.has(("ann", id)) { _ = begin(edit state, ann(), id) }
      word = 1 + rng.below(2)
      whole = random_reading(edit rng, pick(edit rng, cases))
      said: Parsing = copy whole[..1 + rng.below(whole.size)]

      same_form = spellings.filter(row => row.has(draft.words[word].text))[0]
      is_listed = drafts.any((_, other) => {
        other.words.any(it => same_form.has(it.text) and it.readings.any(r => could_have(r, said)))
      })

      reply = give_answer(edit state, ann(), id, form(word, said))
      expect reply.verdict == if is_listed { :possible_form } else { :impossible_form }
      expect reply.feedback.starts_with("That isn't a possible form") == not is_listed
    }
  }
}
