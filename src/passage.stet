// A sentence as its instructor describes it. Words and diagrams are numbered from 0.
import error { Sentence }
import json { Json }
import server/store
import ./grammar { Parsing, Relation, includes, is_same }
import ./marks { Mark, assign_marks, first_marks, has_room }
import ./names { as_seen, folded, normalized }

// The longest sentence in the New Testament has a little over 200 words.
const max_words = 256
const max_readings = 32
const max_diagrams = 64

pub type Label = Text
  where not it.is_blank() and it.char_count() <= 100, "needs 1 to 100 characters"

pub type Translation = Text where it.char_count() <= 4_000
pub type Readings = List<Parsing> where 1 <= it.size <= max_readings
pub type Words = List<Word> where 1 <= it.size <= max_words
pub type DraftDiagrams = List<DraftDiagram> where 1 <= it.size <= max_diagrams

// `readings` has all that the form could be in any sentence, and not only in this one.
pub data Word is Json { text: Label, gloss: Label? = none, readings: Readings }

// A passage as the instructor sends it.
pub data Draft is Json { reference: Label, words: Words, diagrams: DraftDiagrams }
pub data DraftDiagram is Json { translation: Translation? = none, nodes: List<DraftNode> }

// `parsing` may be left out if the word has only one reading.
pub data DraftNode is Json {
  parsing: Parsing? = none,
  head: Size? = none,
  relation: Relation,
  construction: Label? = none,
}

// One approved reading of the whole sentence. Item i of each list is about word i. Each request
// copies its passage, so the last two are shared.
pub data Diagram {
  translation: Translation?,
  nodes: List<Node>,
  names: Frozen<List<Text?>> = Frozen.of([]),  // each node's `name()`, which is slow to work out
  marks: Frozen<List<List<Mark>>> = Frozen.of([]),
}

pub Diagram is Json { skip names, marks }
pub Diagram is store.Row

pub fn Diagram.has_mark(self, word: Int, mark: Mark) -> Bool {
  @marks.get(word) is some(marks) and marks.has(mark)
}

pub fn Diagram.name(self, word: Int) -> Text? { @names.get(word) else none }

// `head` is the word that this one depends on. Only the main verb has none.
pub data Node is Json { parsing: Parsing, head: Size?, relation: Relation, construction: Label? }

// A name that has nothing to see is no name.
fn Node.name(self) -> Text? {
  name = normalized(try @construction)
  if name.is_empty() { none } else { name }
}

// The node as a student is shown it. Its name keeps the instructor's capitals and spacing.
pub fn Node.shown(self) -> Node {
  typed = @construction else return self
  Node {
    parsing: @parsing,
    head: @head,
    relation: @relation,
    construction: Label.of(as_seen(typed)),
  }
}

// What the word gives practice in: the instructor's name for it, or else its relation.
pub fn Node.construction_name(self) -> Text { @name() else @relation.label }

pub type Passage {
  pub readonly reference: Label,
  pub readonly words: Words,
  pub readonly diagrams: List<Diagram>,
  pub readonly constructions: Set<Text>,  // those of all its diagrams
}
  claim @diagrams.size > 0
  claim every word in @words { has_distinct_readings(word) }
  claim every diagram in @diagrams { is_diagram_of(diagram, @words) }
  claim every diagram in @diagrams { is_tree(diagram) }

pub Passage is store.Row {
  version = 3

  // Names that were different may now be one, as if a revision had corrected them.
  fn upgrade(take old: PassageV2) -> Passage {
    // A row may be upgraded again at each start, and most have nothing to change.
    if old.diagrams.all(diagram => every word, node in diagram.nodes {
      diagram.name(word) == node.name()
    }) {
      return Passage {
        reference: old.reference,
        words: old.words,
        diagrams: old.diagrams,
        constructions: old.constructions,
      }
    }

    diagrams = with_names_and_marks(old.diagrams, node => node.name())
    marks = List.filled_by(
      old.words.size,
      word => assign_marks(
        diagrams.map(diagram => diagram.name(word)),
        old.diagrams.map(diagram => diagram.marks.get(word)),
      ),
    )

    Passage {
      reference: old.reference,
      words: old.words,
      diagrams,
      constructions: constructions_in(diagrams),
    }.with_marks(marks)
  }
}

// A passage as it was saved when its names were only `folded`.
type PassageV2 { reference: Label, words: Words, diagrams: List<Diagram>, constructions: Set<Text> }
  claim @diagrams.size > 0
  claim every word in @words { has_distinct_readings(word) }
  claim every diagram in @diagrams { is_diagram_of(diagram, @words) }
  claim every diagram in @diagrams { is_tree(diagram) }
  claim every diagram in @diagrams { diagram.marks.all(marks => has_room(marks)) }

pub PassageV2 is store.Row {
  version = 2

  // Saved attempts may have the marks that this gives, so it mustn't follow changes to `name`.
  fn upgrade(take old: PassageV1) -> PassageV2 {
    PassageV2 {
      reference: old.reference,
      words: old.words,
      diagrams: with_names_and_marks(old.diagrams, node => folded(try node.construction)),
      constructions: old.constructions,
    }
  }
}

// A passage as it was saved before its diagrams had `names` and `marks`.
type PassageV1 { reference: Label, words: Words, diagrams: List<Diagram>, constructions: Set<Text> }
  claim @diagrams.size > 0
  claim every word in @words { has_distinct_readings(word) }
  claim every diagram in @diagrams { is_diagram_of(diagram, @words) }
  claim every diagram in @diagrams { is_tree(diagram) }

pub PassageV1 is store.Row

// `marks[word][at]` has the marks for that word in diagram `at`.
pub fn Passage.with_marks(self, marks: [List<List<Mark>>]) -> Passage {
  require marks.size == @words.size, every by_diagram in marks { by_diagram.size == @diagrams.size }
  claim result.has_content_of(self)
  claim every at, diagram in result.diagrams {
    diagram.marks.size == marks.size and every word, own in diagram.marks { own == marks[word][at] }
  }

  diagrams = List.filled_by(@diagrams.size, at => Diagram {
    ..@diagrams[at],
    marks: Frozen.of(marks.map(it => it[at])),
  })

  Passage { ..self, diagrams }
}

// Whether the two differ only in their marks.
pub spec fn Passage.has_content_of(self, other: Passage) -> Bool {
  @reference == other.reference
    and @words == other.words
    and identical(@constructions, other.constructions)
    and @diagrams.size == other.diagrams.size
    and every at, diagram in @diagrams {
      diagram.nodes == other.diagrams[at].nodes
        and diagram.names == other.diagrams[at].names
        and diagram.translation == other.diagrams[at].translation
    }
}

// Fills in each diagram's `names`, and its `marks` as they are until the passage is revised.
fn with_names_and_marks(diagrams: [Diagram], name_of: fn(Node) -> Text?) -> List<Diagram> {
  claim result.size == diagrams.size
  claim every at, diagram in result {
    diagram.nodes == diagrams[at].nodes and diagram.translation == diagrams[at].translation
  }

  claim every diagram in result {
    every word, node in diagram.nodes { diagram.name(word) == name_of(node) }
  }

  claim every diagram in result { diagram.marks.all(marks => has_room(marks)) }

  names = diagrams.map(diagram => diagram.nodes.map(node => name_of(node)))
  List.filled_by(diagrams.size, at => Diagram {
    ..diagrams[at],
    names: Frozen.of(names[at]),
    marks: Frozen.of(first_marks(names, at)),
  })
}

pub fn Passage.text(self) -> Text { @words.map(word => word.text).join(" ") }

// If one reading were part of another, nobody could tell when a student had finished parsing.
fn has_distinct_readings(word: Word) -> Bool {
  word.readings.all(a => word.readings.all(b => is_same(a, b) or not includes(a, b)))
}

fn is_diagram_of(diagram: Diagram, words: [Word]) -> Bool {
  diagram.nodes.size == words.size
    and diagram.nodes.count(node => node.head is none) == 1
    and every at, node in diagram.nodes { is_node_of(node, at, words) }
}

fn is_tree(diagram: Diagram) -> Bool {
  every at in 0..diagram.nodes.size { leads_to_main_verb(diagram.nodes, at) }
}

fn is_node_of(node: Node, at: Int, words: [Word]) -> Bool {
  words.get(at) is some(word)
    and word.readings.has(node.parsing)
    and (node.head is none) == (node.relation is :main_verb)
    and (node.head is none or node.head is some(head) and head < words.size)
}

pub type Flaw =
  | no_part_of_speech(word: Int)
  | overlapping_readings(word: Int)
  | wrong_size(diagram: Int)
  | not_one_main_verb(diagram: Int)
  | unlisted_parsing(diagram: Int, word: Int)
  | not_a_verb(diagram: Int, word: Int)
  | bad_head(diagram: Int, word: Int)
  | cut_off(diagram: Int, word: Int)

pub fn Flaw.sentence(self) -> Sentence {
  match self {
    :no_part_of_speech(word) => "a reading of word {word} has no part of speech"
    :overlapping_readings(word) => "one reading of word {word} is only part of another"
    :wrong_size(diagram) => "diagram {diagram} needs exactly one node for each word"
    :not_one_main_verb(diagram) => "diagram {diagram} needs exactly one main verb"
    :unlisted_parsing(diagram, word) =>
      "in diagram {diagram}, word {word} needs one of its readings as its parsing"
    :not_a_verb(diagram, word) =>
      "in diagram {diagram}, word {word} is the main verb but isn't parsed as a verb"
    :bad_head(diagram, word) => "in diagram {diagram}, word {word} needs another word as its head, or none if it's the main verb"
    :cut_off(diagram, word) => "in diagram {diagram}, word {word} doesn't lead up to the main verb"
  }
}

// Fails with the draft's first Flaw.
pub fn Passage.new(draft: Draft) -> Passage {
  // Students are judged by all that the instructor listed, and by nothing else.
  claim if succeeds {
    result.words == draft.words
      and result.diagrams.size == draft.diagrams.size
      and every number, diagram in result.diagrams {
        is_as_drafted(diagram, draft.diagrams[number])
      }
  }

  claim if succeeds {
    every name: Text {
      result.constructions.has(name) == any diagram in result.diagrams {
        any node in diagram.nodes { node.construction_name() == name }
      }
    }
  }

  claim if succeeds {
    every diagram in result.diagrams { has_own_names(diagram) }
  }

  for at, word in draft.words {
    if not word.readings.all(
      reading => reading.any(feature => feature.category is :part_of_speech)
    ) {
      fail Flaw.no_part_of_speech(at)
    }

    if not has_distinct_readings(word) { fail Flaw.overlapping_readings(at) }
  }

  var diagrams = List<Diagram>()
  for number, diagram in draft.diagrams {
    diagrams.push(checked_diagram(diagram, number, draft.words))
  }

  Passage {
    reference: draft.reference,
    words: draft.words,
    diagrams: with_names_and_marks(diagrams, node => node.name()),
    constructions: constructions_in(diagrams),
  }
}

fn constructions_in(diagrams: [Diagram]) -> Set<Text> {
  Set.of(diagrams.flat_map(diagram => diagram.nodes.map(node => node.construction_name())))
}

fn checked_diagram(draft: DraftDiagram, number: Int, words: [Word]) -> Diagram {
  claim if succeeds {
    is_diagram_of(result, words) and is_tree(result) and is_as_drafted(result, draft)
  }

  if draft.nodes.size != words.size { fail Flaw.wrong_size(number) }
  var nodes = List<Node>()
  for at, node in draft.nodes { nodes.push(checked_node(node, number, at, words)) }

  if nodes.count(node => node.head is none) != 1 { fail Flaw.not_one_main_verb(number) }
  for at in 0..nodes.size {
    if not leads_to_main_verb(nodes, at) { fail Flaw.cut_off(number, at) }
  }

  Diagram { translation: draft.translation, nodes }
}

fn checked_node(draft: DraftNode, diagram: Int, at: Int, words: [Word]) -> Node {
  claim if succeeds {
    is_node_of(result, at, words) and is_node_as_drafted(result, draft)
  }

  readings = words[at].readings
  chosen = match draft.parsing {
    some(given) => readings.first_where(reading => is_same(reading, given))
    none => if readings.size == 1 { readings.first() } else { none }
  }

  parsing = chosen else fail Flaw.unlisted_parsing(diagram, at)
  is_main_verb = draft.relation is :main_verb
  if is_main_verb and not parsing.has(:verb) { fail Flaw.not_a_verb(diagram, at) }

  has_right_head = match draft.head {
    some(head) => not is_main_verb and head < words.size and head != at
    none => is_main_verb
  }

  if not has_right_head { fail Flaw.bad_head(diagram, at) }
  Node { parsing, head: draft.head, relation: draft.relation, construction: draft.construction }
}

// A path that's longer than the sentence has gone round in a circle.
fn leads_to_main_verb(nodes: [Node], start: Int) -> Bool {
  claim result == reaches_main_verb(nodes, start, nodes.size)

  var at = start
  for done in 0..nodes.size {
    invariant reaches_main_verb(nodes, at, nodes.size - done)
      == reaches_main_verb(nodes, start, nodes.size)

    node = nodes.get(at) else return false
    at = node.head else return true
  }

  false
}

pub spec fn reaches_main_verb(nodes: [Node], word: Int, steps: Int) -> Bool {
  if steps <= 0 { return false }
  node = nodes.get(word) else return false
  head = node.head else return true
  reaches_main_verb(nodes, head, steps - 1)
}

spec fn has_own_names(diagram: Diagram) -> Bool {
  every word, node in diagram.nodes { diagram.name(word) == node.name() }
}

spec fn is_as_drafted(diagram: Diagram, draft: DraftDiagram) -> Bool {
  diagram.translation == draft.translation
    and diagram.nodes.size == draft.nodes.size
    and every at, node in diagram.nodes { is_node_as_drafted(node, draft.nodes[at]) }
}

spec fn is_node_as_drafted(node: Node, draft: DraftNode) -> Bool {
  node.head == draft.head
    and node.relation == draft.relation
    and node.construction == draft.construction
    and if draft.parsing is some(given) {
      (every feature in given { node.parsing.has(feature) })
        and (every feature in node.parsing { given.has(feature) })
    }
}
