// Proves that no mistake goes without a construction to practice.
part of progress

pub proof fn each_mistake_misses_something(
  library: Catalog,
  passage: Passage,
  earlier: [Answer],
  answer: Answer,
  number: Size,
) {
  require answer.is_within(passage.words.size), judge(library, passage, earlier, answer).is_mistake
  require number < passage.diagrams.size, is_open(passage.diagrams[number], earlier)

  spec diagram = passage.diagrams[number]
  claim any word in 0..diagram.nodes.size {
    word_of(answer) == word or overlooks(answer, diagram, word)
  }

  if word_of(answer) is some(word) {
    is_a_miss(diagram, answer, word)
  } else if main_subject(diagram) is some(word) {
    // The subject was called implied, so the real one was overlooked.
    is_a_miss(diagram, answer, word)
  }
}

proof fn is_a_miss(diagram: Diagram, answer: Answer, at: Size) {
  require at < diagram.nodes.size, word_of(answer) == at or overlooks(answer, diagram, at)
  claim any word in 0..diagram.nodes.size {
    word_of(answer) == word or overlooks(answer, diagram, word)
  }
}
