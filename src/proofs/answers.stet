// Proves that `judge` goes by what an answer means, and never calls an approved reading wrong.
part of answers

// Whatever the student said before, what a diagram says of a word is never called wrong. Unlike
// `judge`'s claims, this would notice if `fits` were too strict.
pub proof fn approved_readings_are_valid(
  library: Catalog,
  passage: Passage,
  earlier: [Answer],
  number: Size,
  word: Size,
) {
  require number < passage.diagrams.size, word < passage.words.size

  spec node = passage.diagrams[number].nodes[word]
  claim not judge(library, passage, earlier, :form(Form { word, parsing: node.parsing })).is_mistake
  claim match node.head {
    none => not judge(library, passage, earlier, :main_verb(MainVerb { word })).is_mistake
    some(head) => not judge(library, passage, earlier, :connection(Connection {
      word,
      head,
      relation: node.relation,
    })).is_mistake
  }

  claim match passage.diagrams[number].name(word) {
    none =>
      not judge(library, passage, earlier, :no_construction(NoConstruction { word })).is_mistake
    some(name) =>
      not judge(library, passage, earlier, :construction(Construction { word, name })).is_mistake
  }
}

// What each kind of answer means. It shares no code with `fits`, which `judge`'s claims rely on.
spec fn is_true_of(diagram: Diagram, answer: Answer) -> Bool {
  nodes = diagram.nodes
  match answer {
    :main_verb(verb) => verb.word < nodes.size and nodes[verb.word].relation is :main_verb
    :form(form) => form.word < nodes.size
      and every feature in form.parsing { nodes[form.word].parsing.has(feature) }
    :connection(link) => link.word < nodes.size
      and nodes[link.word].head == link.head
      and nodes[link.word].relation == link.relation
    :implied_subject => every node in nodes {
      if node.head is some(head) and head < nodes.size and nodes[head].relation is :main_verb {
        node.relation is not :subject
      }
    }
    :construction(said) => said.word < nodes.size and match said.mark {
      some(mark) => diagram.has_mark(said.word, mark)
      none => said.word < diagram.names.size and diagram.names[said.word] == said.name
    }
    :no_construction(said) => said.word < nodes.size and match said.mark {
      some(mark) => diagram.has_mark(said.word, mark)
      none => said.word >= diagram.names.size or diagram.names[said.word] is none
    }
  }
}

// `fits` is neither too lax nor too strict, so an answer is accepted exactly when it's true.
pub proof fn true_answers_are_accepted(
  library: Catalog,
  passage: Passage,
  earlier: [Answer],
  answer: Answer,
) {
  require answer.is_within(passage.words.size)
  claim every diagram in passage.diagrams { fits(diagram, answer) == is_true_of(diagram, answer) }
  claim if judge(library, passage, earlier, answer) returns verdict {
    (verdict is :accepted) == any diagram in passage.diagrams {
      is_true_of(diagram, answer) and every given in earlier { is_true_of(diagram, given) }
    }
  }
}

// No answer that an approved diagram has is turned away for naming a word that isn't there.
pub proof fn true_answers_are_judged(passage: Passage, answer: Answer) {
  require any diagram in passage.diagrams { is_true_of(diagram, answer) }
  claim answer.is_within(passage.words.size)
}
