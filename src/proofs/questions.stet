// Why the questions go outward.
part of questions

spec fn hangs_on_placed_word(diagram: Diagram, entries: [Entry]) -> Bool {
  any word, entry in entries {
    entry.place is none and is_next_to_placed(diagram, entries, word)
  }
}

proof fn some_word_comes_next(
  passage: Passage,
  diagram: Diagram,
  entries: [Entry],
  verb: Size,
  unplaced: Size,
) {
  require passage.diagrams.has(diagram), entries.size == passage.words.size
  require verb < entries.size, entries[verb].place is not none, diagram.nodes[verb].head is none
  require unplaced < entries.size, entries[unplaced].place is none
  claim hangs_on_placed_word(diagram, entries)

  prove diagram.nodes.count(node => node.head is none) == 1
  prove every at, node in diagram.nodes { node.head is not none or at == verb }
  prove reaches_main_verb(diagram.nodes, unplaced, diagram.nodes.size)

  path_meets_placed_word(diagram, entries, unplaced, diagram.nodes.size)
}

// On the way from an unplaced word up to the main verb, some word is the last that's unplaced.
proof fn path_meets_placed_word(diagram: Diagram, entries: [Entry], word: Int, steps: Int) {
  require entries.size == diagram.nodes.size, reaches_main_verb(diagram.nodes, word, steps)
  require every at, node in diagram.nodes { node.head is not none or entries[at].place is not none }
  require 0 <= word < entries.size, entries[word].place is none
  claim hangs_on_placed_word(diagram, entries)
  decreases steps

  if diagram.nodes[word].head is some(head) and entries[head].place is none {
    path_meets_placed_word(diagram, entries, head, steps - 1)
  }
}
