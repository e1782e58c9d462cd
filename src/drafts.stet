// A passage as the instructor sends it, and the checks that it has to pass.
part of passage

pub type DraftDiagrams = List<DraftDiagram> where 1 <= it.size <= max_diagrams

pub data Draft is Json { reference: Label, words: Words, diagrams: DraftDiagrams }
pub data DraftDiagram is Json { translation: Translation? = none, nodes: List<DraftNode> }

// `parsing` may be left out if the word has only one reading.
pub data DraftNode is Json {
  parsing: Parsing? = none,
  head: Size? = none,
  relation: Relation,
  construction: Label? = none,
}

pub type Flaw =
  | no_part_of_speech(word: Int)
  | overlapping_readings(word: Int)
  | wrong_size(diagram: Int)
  | not_one_main_verb(diagram: Int)
  | unlisted_parsing(diagram: Int, word: Int)
  | not_a_verb(diagram: Int, word: Int)
  | bad_head(diagram: Int, word: Int)
  | cut_off(diagram: Int, word: Int)

pub fn Flaw.sentence(self) -> Sentence {
  match self {
    :no_part_of_speech(word) => "a reading of word {word} has no part of speech"
    :overlapping_readings(word) => "one reading of word {word} is only part of another"
    :wrong_size(diagram) => "diagram {diagram} needs exactly one node for each word"
    :not_one_main_verb(diagram) => "diagram {diagram} needs exactly one main verb"
    :unlisted_parsing(diagram, word) =>
      "in diagram {diagram}, word {word} needs one of its readings as its parsing"
    :not_a_verb(diagram, word) =>
      "in diagram {diagram}, word {word} is the main verb but isn't parsed as a verb"
    :bad_head(diagram, word) => "in diagram {diagram}, word {word} needs another word as its head, or none if it's the main verb"
    :cut_off(diagram, word) => "in diagram {diagram}, word {word} doesn't lead up to the main verb"
  }
}

// Fails with the draft's first Flaw.
pub fn Passage.new(draft: Draft) -> Passage {
  // Students are judged by all that the instructor listed, and by nothing else.
  claim if succeeds {
    result.words == draft.words
      and result.diagrams.size == draft.diagrams.size
      and every number, diagram in result.diagrams {
        is_as_drafted(diagram, draft.diagrams[number])
      }
  }

  claim if succeeds {
    every name: Text {
      result.constructions.has(name) == any diagram in result.diagrams {
        any word in 0..diagram.nodes.size { diagram.construction(word) == name }
      }
    }
  }

  claim if succeeds {
    every diagram in result.diagrams { has_own_names(diagram) }
  }

  for at, word in draft.words {
    if not word.readings.all(
      reading => reading.any(feature => feature.category is :part_of_speech)
    ) {
      fail Flaw.no_part_of_speech(at)
    }

    if not has_distinct_readings(word) { fail Flaw.overlapping_readings(at) }
  }

  var checked = List<Diagram>()
  for number, diagram in draft.diagrams {
    checked.push(checked_diagram(diagram, number, draft.words))
  }

  diagrams = with_names_and_marks(checked, node => node.name())
  constructions = constructions_in(diagrams)
  Passage { reference: draft.reference, words: draft.words, diagrams, constructions }
}

fn checked_diagram(draft: DraftDiagram, number: Int, words: [Word]) -> Diagram {
  claim if succeeds {
    is_diagram_of(result, words) and is_tree(result) and is_as_drafted(result, draft)
  }

  if draft.nodes.size != words.size { fail Flaw.wrong_size(number) }
  var nodes = List<Node>()
  for at, node in draft.nodes { nodes.push(checked_node(node, number, at, words)) }

  if nodes.count(node => node.head is none) != 1 { fail Flaw.not_one_main_verb(number) }
  for at in 0..nodes.size {
    if not leads_to_main_verb(nodes, at) { fail Flaw.cut_off(number, at) }
  }

  Diagram { translation: draft.translation, nodes }
}

fn checked_node(draft: DraftNode, diagram: Int, at: Int, words: [Word]) -> Node {
  claim if succeeds {
    is_node_of(result, at, words) and is_node_as_drafted(result, draft)
  }

  readings = words[at].readings
  chosen = match draft.parsing {
    some(given) => readings.first_where(reading => is_same(reading, given))
    none => if readings.size == 1 { readings.first() } else { none }
  }

  parsing = chosen else fail Flaw.unlisted_parsing(diagram, at)
  is_main_verb = draft.relation is :main_verb
  if is_main_verb and not parsing.has(:verb) { fail Flaw.not_a_verb(diagram, at) }

  has_right_head = match draft.head {
    some(head) => not is_main_verb and head < words.size and head != at
    none => is_main_verb
  }

  if not has_right_head { fail Flaw.bad_head(diagram, at) }
  Node { parsing, head: draft.head, relation: draft.relation, construction: draft.construction }
}

spec fn is_as_drafted(diagram: Diagram, draft: DraftDiagram) -> Bool {
  diagram.translation == draft.translation
    and diagram.nodes.size == draft.nodes.size
    and every at, node in diagram.nodes { is_node_as_drafted(node, draft.nodes[at]) }
}

spec fn is_node_as_drafted(node: Node, draft: DraftNode) -> Bool {
  node.head == draft.head
    and node.relation == draft.relation
    and node.construction == draft.construction
    and if draft.parsing is some(given) {
      (every feature in given { node.parsing.has(feature) })
        and (every feature in node.parsing { given.has(feature) })
    }
}
