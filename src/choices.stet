// The names that a student is offered for a word's construction.
import ./answers { Answer, is_open }
import ./catalog { Catalog, first_names }
import ./grammar { kind_of }
import ./passage { Passage }
import ./sketch { entry_of }

const max_choices = 100

// The student has parsed the word by now, so it's of the same kind in every open diagram.
pub fn choices_for(
  library: Catalog,
  passage: Passage,
  answers: [Answer],
  word: Size,
) -> List<Text> {
  require word < passage.words.size

  var names = Set<Text>()
  for diagram in passage.diagrams {
    if is_open(diagram, answers) and diagram.nodes[word].name() is some(name) { names.add(name) }
  }

  kind = kind_of(entry_of(passage, answers, word).parsing)
  for name in first_names(library, kind, max_choices) {
    if names.size < max_choices { names.add(name) }
  }

  names.keys().sorted()
}
