// The names that a student is offered for a word's construction.
import ./answers { Answer, is_open }
import ./catalog { Catalog, first_names }
import ./grammar { kind_of }
import ./passage { Passage }
import ./sketch { entry_of }

const max_choices = 100

// The student has parsed the word by now, so it's of the same kind in every open diagram.
pub fn choices_for(
  library: Catalog,
  passage: Passage,
  answers: [Answer],
  word: Size,
) -> List<Text> {
  require word < passage.words.size
  claim offers_own_names(result, passage, answers, word)

  open = passage.diagrams.filter(diagram => is_open(diagram, answers))
  own = open.filter_map(diagram => diagram.name(word))
  prove offers_own_names(own, passage, answers, word)
  var names = Set.of(own)
  kind = kind_of(entry_of(passage, answers, word).parsing)
  for name in first_names(library, kind, max_choices) {
    invariant every kept in own { names.has(kept) }

    if names.size < max_choices { names.add(name) }
  }

  prove every kept in own { names.keys().has(kept) }
  names.keys().sorted()
}

// Whichever open diagram the student follows, its name for the word is there.
pub spec fn offers_own_names(
  choices: [Text],
  passage: Passage,
  answers: [Answer],
  word: Int,
) -> Bool {
  every diagram in passage.diagrams {
    if is_open(diagram, answers) and diagram.name(word) is some(name) { choices.has(name) }
  }
}
