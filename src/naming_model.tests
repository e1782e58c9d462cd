// A slow model of naming constructions, written from the rules in NOTES.md. It has no marks and no
// index. Each accepted answer lists the diagrams that it fits, and every revision rewrites those
// lists.
import random
import ./answers { Answer, Verdict }
import ./grammar { Feature }
import ./model { pick }
import ./passage { Draft, DraftDiagram, DraftNode, Passage, Word }
import ./replies
import ./revision { revised }
import ./samples { ann, apostrophes, form, link, named, unnamed, verb }
import ./state { State }

// A diagram of a verb and two nouns. The first noun is genitive, and the second is `case`.
data Reading { case: Feature, names: [Text?; 3], translation: Text? }

// The last is a relation's label too, which is what an unnamed noun counts under.
const names: List<Text> = ["a", "b", "c's d", "modifier"]

fn random_name(edit rng: random.Rng) -> Text? {
  if rng.below(3) == 0 { none } else { pick(edit rng, names) }
}

fn random_translation(edit rng: random.Rng) -> Text? {
  if rng.below(2) == 0 { none } else { "{rng.below(2)}" }
}

fn random_reading(edit rng: random.Rng) -> Reading {
  Reading {
    case: pick(edit rng, [Feature.genitive, :dative]),
    names: [none, random_name(edit rng), random_name(edit rng)],
    translation: random_translation(edit rng),
  }
}

const invisibles: List<Text> = [
  "\u{ad}",
  "\u{200b}",
  "\u{200e}",
  "\u{2060}",
  "\u{fe0f}",
  "\u{feff}",
  "\u{2}",
]

// The model only sees the plain name, so the server has to compare and show this one as that.
fn respelled(edit rng: random.Rng, name: Str) -> Text {
  var typed: Text = if rng.below(2) == 0 {
    name
  } else {
    " {name.upper_ascii().replace(" ", "  ")}"
  }

  if rng.below(2) == 0 {
    typed.insert(rng.below(typed.size + 1), pick(edit rng, invisibles))
  }

  typed.replace("'", pick(edit rng, apostrophes))
}

fn passage_of(edit rng: random.Rng, readings: [Reading]) -> Passage {
  noun = Word { text: "λόγου", readings: [[:noun, :genitive], [:noun, :dative]] }
  diagrams = readings.map(reading => {
    var nodes: List<DraftNode> = [DraftNode { relation: :main_verb }]
    for word in 1..3 {
      nodes.push(DraftNode {
        parsing: [:noun, if word == 1 { :genitive } else { reading.case }],
        head: 0,
        relation: :modifier,
        construction: reading.names[word].map(name => respelled(edit rng, name))
          else pick<Text?>(edit rng, [none, none, "\u{ad}", "\u{200e} "]),
      })
    }

    DraftDiagram { translation: reading.translation, nodes }
  })

  words: List<Word> = [Word { text: "ἔστιν", readings: [[:verb]] }, noun, noun]
  Passage(Draft { reference: "random", words, diagrams })
}

// `word` is none for the answer that gives the second noun's case.
data Accepted { word: Size?, fits: List<Bool> }

data Model {
  readings: List<Reading>,
  other: Reading,  // the library's other passage
  accepted: List<Accepted> = [],
  was_finished: Bool = false,  // by an answer
  missed: Set<Text> = Set(),
  needs: Map<Text, Int> = Map(),
}

fn Model.is_open(self) -> List<Bool> {
  List.filled_by(@readings.size, at => @accepted.all(it => it.fits[at]))
}

fn Model.open(self) -> List<Reading> {
  List.filled_by(@readings.size, at => at).filter(at => @is_open()[at]).map(at => @readings[at])
}

fn Model.has_answered(self, word: Size?) -> Bool { @accepted.any(it => it.word == word) }

fn Model.shown(self) -> List<Text?> {
  List.filled_by(3, word => if @has_answered(word) { @open()[0].names[word] } else { none })
}

// The word whose construction is asked for.
fn Model.asked(self) -> Size? {
  if @was_finished or not @has_answered(none) { return none }
  for word in 0..3 {
    if not @has_answered(word) and @open().any(it => it.names[word] is not none) { return word }
  }

  none
}

fn Model.is_finished(self) -> Bool { @has_answered(none) and @asked() is none }

fn Model.choices(self, word: Size) -> List<Text> {
  case = if word == 1 { Feature.genitive } else { @open()[0].case }
  names.filter(name => (@readings + [@other]).any(it => {
    (case is :genitive and it.names[1] == name) or (case == it.case and it.names[2] == name)
  }))
}

fn Model.verdict_on_name(self, word: Size, name: Text?) -> Verdict {
  if @open().any(it => it.names[word] == name) { return :accepted }
  if @readings.any(it => it.names[word] == name) { return :other_reading }
  if name is none { return :wrong_construction }
  if not (@readings + [@other]).any(it => it.names.has(name)) { return :unknown_construction }
  if @open().any(it => it.names[word] is none) { :extra_detail } else { :wrong_construction }
}

fn Model.accept(edit self, take answer: Accepted) {
  counts = not @is_finished()
  @accepted.push(answer)
  if not counts or not @is_finished() { return }

  @was_finished = true
  has_unnamed_noun = @readings.any(it => it.names[1..].has(none))
  for name in names {
    is_practiced = @shown().has(name) or (name == "modifier" and has_unnamed_noun)
    is_own = @open().any(it => it.names[1..].any(given => (given else "modifier") == name))
    is_only_ruled_out = not is_own and @readings.any(it => it.names.has(name))
    falls = if @missed.has(name) { is_only_ruled_out } else { is_practiced }
    if falls and edit @needs.get(name) is some(need) { need -= 1 }
  }

  @needs.retain((_, need) => need > 0)
}

fn Model.miss(edit self, word: Size) {
  if @is_finished() { return }
  for reading in @open() {
    name = reading.names[word] else "modifier"
    if not @missed.has(name) { @needs.increment(name) }
    @missed.add(name)
  }
}

type Step = stayed | moved | retranslated | renamed | dropped

// For each old diagram, the positions of the revised ones that it lives on as.
fn Model.heirs(self, after: [Reading]) -> List<List<Int>> {
  var heirs = List.filled(@readings.size, List<Int>())
  for step in Step.all {
    taken = heirs.flat_map(it => it)
    for old_at, was in @readings {
      if not heirs[old_at].is_empty() { continue }
      for at, now in after {
        is_named_alike = now.case == was.case and now.names == was.names
        lives_on = match step {
          :stayed => at == old_at and now == was
          :moved => now == was and not taken.has(at)
          :retranslated => is_named_alike and not taken.has(at)
          :renamed => at == old_at and now.case == was.case and not taken.has(at)
          :dropped => is_named_alike
        }

        if lives_on { heirs[old_at].push(at) }
      }
    }
  }

  heirs
}

// Returns false if the revision is refused.
fn Model.revise(edit self, after: [Reading]) -> Bool {
  heirs = @heirs(after)
  if heirs.any(it => it.is_empty()) { return false }
  for at, reading in @readings {
    is_renamed = heirs[at].has(at) and after[at].names != reading.names
    twins = List.filled_by(after.size, it => it).filter(it => after[it].case == reading.case)
    adds_twin = twins.size > @readings.count(it => it.case == reading.case)
      or twins.any(twin => not heirs.any(it => it.has(twin)))
    if is_renamed
        and twins.size > 1
        and (adds_twin or after[at].translation != reading.translation) {
      return false
    }
  }

  for edit answer in @accepted {
    still = List.filled_by(after.size, at => any old_at, fitted in answer.fits {
      fitted and heirs[old_at].has(at)
    })

    answer.fits = List.filled_by(after.size, at => {
      is_added = not heirs.any(it => it.has(at))
      still[at]
        or (is_added and any other, reading in after {
          still[other] and match answer.word {
            some(word) => reading.names[word] == after[at].names[word]
            none => reading.case == after[at].case
          }
        })
    })
  }

  @readings = after
  true
}

fn random_revision(edit rng: random.Rng, before: [Reading]) -> List<Reading> {
  var after = copy before
  for _ in 0..=rng.below(3) {
    at = rng.below(after.size)
    match rng.below(9) {
      0 => rng.shuffle(edit after)
      1 => if after.size > 1 { _ = after.remove(at) }
      2 => if after.size < 5 { after.insert(at, random_reading(edit rng)) }
      3 => if after.size < 5 { after.push(after[at]) }
      4 => after[at].translation = random_translation(edit rng)
      else => after[at].names[1 + rng.below(2)] = random_name(edit rng)
    }
  }

  after
}

fn say(edit state: State, answer: Answer) -> Verdict {
  replies.give_answer(edit state, ann(), "own", answer).verdict
}

// Starts the passage, and gives all that every diagram agrees on. That leaves the second noun's
// case.
fn begin(edit state: State, edit model: Model) {
  model = Model { readings: model.readings, other: model.other, needs: model.needs }
  _ = replies.begin(edit state, ann(), "own")
  agreed: List<Answer> = [verb(0), form(0, [:verb]), :implied_subject, form(1, [:noun, :genitive])]
  for answer in agreed + [link(1, 0, :modifier), link(2, 0, :modifier)] {
    expect say(edit state, answer) is :accepted
  }
}

fn expect_agreement(state: State, model: Model) {
  view = replies.show(state, ann(), "own")
  expect view.open_diagrams == model.open().size and view.open_diagrams > 0
  expect view.finished == model.is_finished()
  expect view.words.map(it => it.construction) == model.shown()
  if view.approved is some(diagrams) {
    expect diagrams.map(it => it.is_yours) == model.is_open()
    for at, diagram in diagrams {
      // These keep the instructor's capitals and spacing.
      typed = diagram.nodes.map(
        node => node.construction.map(it => it.lower_ascii().words().list().join(" "))
      )
      expect typed == model.readings[at].names[..]
    }
  }

  if model.asked() is some(word) {
    expect view.question?.word == word and view.question?.choices == model.choices(word)
  }

  progress = state.progress.get("ann") else panic("she has begun")
  expect ann().own(progress).needs == model.needs
}

test "naming agrees with the model, through any series of revisions" (seed: u32) {
  var rng = random.new(seed), state = State {}
  var model = Model {
    readings: List.filled_by(1 + rng.below(3), _ => random_reading(edit rng)),
    other: random_reading(edit rng),
  }

  state.passages.put("own", passage_of(edit rng, model.readings))
  state.passages.put("other", passage_of(edit rng, [model.other]))
  begin(edit state, edit model)
  for _ in 0..40 {
    match rng.below(16) {
      0 => begin(edit state, edit model)
      1..=2 => {
        case = pick(edit rng, model.open()).case
        expect say(edit state, form(2, [:noun, case])) is :accepted
        model.accept(Accepted { word: none, fits: model.readings.map(it => it.case == case) })
      }
      3..=8 => {
        after = random_revision(edit rng, model.readings)
        stored = state.passages.get("own") else panic("it was added")
        latest = revised(stored, passage_of(edit rng, after))
        expect (latest is not none) == model.revise(after)
        if latest is some(passage) { state.passages.put("own", passage) }
      }
      else => {
        (word, name) = (1 + rng.below(2), random_name(edit rng))
        answer = name.map(it => named(word, respelled(edit rng, it))) else unnamed(word)
        verdict = model.verdict_on_name(word, name)
        expect say(edit state, answer) == verdict
        if verdict is :wrong_construction { model.miss(word) }
        if verdict is :accepted {
          model.accept(Accepted { word, fits: model.readings.map(it => it.names[word] == name) })
        }
      }
    }

    expect_agreement(state, model)
  }
}

// This doesn't use the model's counts, which follow the same rule as the code's.
test "a finished attempt leaves no new need for a name that only another reading has" (seed: u32) {
  var rng = random.new(seed), state = State {}
  var model = Model {
    readings: List.filled_by(2 + rng.below(3), _ => random_reading(edit rng)),
    other: random_reading(edit rng),
  }

  state.passages.put("own", passage_of(edit rng, model.readings))
  for _ in 0..4 {
    needed = replies.show_progress(state, ann()).missed
    own = pick(edit rng, model.readings)
    begin(edit state, edit model)
    naming = [1, 2].map(word => own.names[word].map(it => named(word, it)) else unnamed(word))
    var answers = naming + [form(2, [:noun, own.case]), form(1, [:verb]), form(2, [:verb])]
    rng.shuffle(edit answers)
    for answer in answers { _ = say(edit state, answer) }

    expect replies.show(state, ann(), "own").finished
    for now in replies.show_progress(state, ann()).missed {
      name = now.construction
      is_own = own.names[1..].any(it => (it else "modifier") == name)
      if not is_own and model.readings.any(it => it.names.has(name)) {
        expect needed.any(it => it.construction == name and it.need >= now.need)
      }
    }
  }
}
