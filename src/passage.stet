// A sentence as its instructor describes it. Words and diagrams are numbered from 0.
part drafts, upgrades/passage

import error { Sentence }
import json { Json }
import server/store
import ./grammar { Parsing, Relation, includes, is_same }
import ./marks { Mark, assign_marks, first_marks, has_room }
import ./names { as_seen, folded, normalized }

// The longest sentence in the New Testament has a little over 200 words.
const max_words = 256
const max_readings = 32
const max_diagrams = 64

pub type Label = Text
  where not it.is_blank() and it.char_count() <= 100, "needs 1 to 100 characters"

pub type Translation = Text where it.char_count() <= 4_000
pub type Readings = List<Parsing> where 1 <= it.size <= max_readings
pub type Words = List<Word> where 1 <= it.size <= max_words

// `readings` has all that the form could be in any sentence, and not only in this one.
pub data Word is Json { text: Label, gloss: Label? = none, readings: Readings }

// One approved reading of the whole sentence. Item i of each list is about word i. Each request
// copies its passage, so the last two are shared.
pub data Diagram {
  translation: Translation?,
  nodes: List<Node>,
  names: Frozen<List<Text?>> = Frozen.of([]),  // each node's `name()`, which is slow to work out
  marks: Frozen<List<List<Mark>>> = Frozen.of([]),
}

pub Diagram is Json { skip names, marks }
pub Diagram is store.Row

pub fn Diagram.has_mark(self, word: Int, mark: Mark) -> Bool {
  @marks.get(word) is some(marks) and marks.has(mark)
}

// What the instructor calls the word's construction. Answers and choices go by this.
pub fn Diagram.name(self, word: Int) -> Text? { @names.get(word) else none }

// What the word gives practice in: its name, or else its relation. Counts go by this.
pub fn Diagram.construction(self, word: Size) -> Text {
  require word < @nodes.size

  @name(word) else @nodes[word].relation.label
}

// `head` is the word that this one depends on. Only the main verb has none.
pub data Node is Json { parsing: Parsing, head: Size?, relation: Relation, construction: Label? }

// A name that has nothing to see is no name.
fn Node.name(self) -> Text? {
  name = normalized(try @construction)
  if name.is_empty() { none } else { name }
}

// The node as a student is shown it. Its name keeps the instructor's capitals and spacing.
pub fn Node.shown(self) -> Node {
  typed = @construction else return self
  Node {
    parsing: @parsing,
    head: @head,
    relation: @relation,
    construction: Label.of(as_seen(typed)),
  }
}

pub type Passage {
  pub readonly reference: Label,
  pub readonly words: Words,
  pub readonly diagrams: List<Diagram>,
  pub readonly constructions: Set<Text>,  // those of all its diagrams
}
  claim @diagrams.size > 0
  claim every word in @words { has_distinct_readings(word) }
  claim every diagram in @diagrams { is_diagram_of(diagram, @words) }
  claim every diagram in @diagrams { is_tree(diagram) }

pub fn Passage.text(self) -> Text { @words.map(word => word.text).join(" ") }

// `marks[word][at]` has the marks for that word in diagram `at`.
pub fn Passage.with_marks(self, marks: [List<List<Mark>>]) -> Passage {
  require marks.size == @words.size, every by_diagram in marks { by_diagram.size == @diagrams.size }
  claim result.has_content_of(self)
  claim every at, diagram in result.diagrams {
    diagram.marks.size == marks.size and every word, own in diagram.marks { own == marks[word][at] }
  }

  diagrams = List.filled_by(@diagrams.size, at => Diagram {
    ..@diagrams[at],
    marks: Frozen.of(marks.map(it => it[at])),
  })

  Passage { ..self, diagrams }
}

// Whether the two differ only in their marks.
pub spec fn Passage.has_content_of(self, other: Passage) -> Bool {
  @reference == other.reference
    and @words == other.words
    and identical(@constructions, other.constructions)
    and @diagrams.size == other.diagrams.size
    and every at, diagram in @diagrams {
      diagram.nodes == other.diagrams[at].nodes
        and diagram.names == other.diagrams[at].names
        and diagram.translation == other.diagrams[at].translation
    }
}

// Fills in each diagram's `names`, and its `marks` as they are until the passage is revised.
fn with_names_and_marks(diagrams: [Diagram], name_of: fn(Node) -> Text?) -> List<Diagram> {
  claim result.size == diagrams.size
  claim every at, diagram in result {
    diagram.nodes == diagrams[at].nodes and diagram.translation == diagrams[at].translation
  }

  claim every diagram in result {
    every word, node in diagram.nodes { diagram.name(word) == name_of(node) }
  }

  claim every diagram in result { diagram.marks.all(marks => has_room(marks)) }

  names = diagrams.map(diagram => diagram.nodes.map(node => name_of(node)))
  List.filled_by(diagrams.size, at => Diagram {
    ..diagrams[at],
    names: Frozen.of(names[at]),
    marks: Frozen.of(first_marks(names, at)),
  })
}

spec fn has_own_names(diagram: Diagram) -> Bool {
  every word, node in diagram.nodes { diagram.name(word) == node.name() }
}

// All that the diagrams' words give practice in.
pub fn constructions_in(diagrams: [Diagram]) -> Set<Text> {
  claim every name: Text {
    result.has(name) == any diagram in diagrams {
      any word in 0..diagram.nodes.size { diagram.construction(word) == name }
    }
  }

  Set.of(diagrams.flat_map(diagram => {
    List.filled_by(diagram.nodes.size, word => diagram.construction(word))
  }))
}

// If one reading were part of another, nobody could tell when a student had finished parsing.
fn has_distinct_readings(word: Word) -> Bool {
  word.readings.all(a => word.readings.all(b => is_same(a, b) or not includes(a, b)))
}

fn is_diagram_of(diagram: Diagram, words: [Word]) -> Bool {
  diagram.nodes.size == words.size
    and diagram.nodes.count(node => node.head is none) == 1
    and every at, node in diagram.nodes { is_node_of(node, at, words) }
}

fn is_tree(diagram: Diagram) -> Bool {
  every at in 0..diagram.nodes.size { leads_to_main_verb(diagram.nodes, at) }
}

fn is_node_of(node: Node, at: Int, words: [Word]) -> Bool {
  words.get(at) is some(word)
    and word.readings.has(node.parsing)
    and (node.head is none) == (node.relation is :main_verb)
    and (node.head is none or node.head is some(head) and head < words.size)
}

// A path that's longer than the sentence has gone round in a circle.
fn leads_to_main_verb(nodes: [Node], start: Int) -> Bool {
  claim result == reaches_main_verb(nodes, start, nodes.size)

  var at = start
  for done in 0..nodes.size {
    invariant reaches_main_verb(nodes, at, nodes.size - done)
      == reaches_main_verb(nodes, start, nodes.size)

    node = nodes.get(at) else return false
    at = node.head else return true
  }

  false
}

pub spec fn reaches_main_verb(nodes: [Node], word: Int, steps: Int) -> Bool {
  if steps <= 0 { return false }
  node = nodes.get(word) else return false
  head = node.head else return true
  reaches_main_verb(nodes, head, steps - 1)
}
