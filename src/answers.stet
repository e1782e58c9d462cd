// What a student may say about a sentence, and whether it's right.
part proofs/answers

import json { Json }
import server/store
import ./catalog { Catalog, has_name, is_possible }
import ./grammar { Feature, Parsing, Relation, allows, includes }
import ./marks { Mark }
import ./names { normalized }
import ./passage { Diagram, Passage }
import ./spelling { Spelling }

// An answer is a whole statement, which means the same whichever question it follows. So it can't
// be misjudged by arriving late or twice, and a student may run ahead of the questions.
pub type Answer =
  | main_verb(MainVerb)
  | form(Form)
  | connection(Connection)
  | implied_subject
  | construction(Construction)
  | no_construction(NoConstruction)

pub Answer is Json { tag = :member("type") }

pub data MainVerb { word: Size }

// The parsing may be partial, such as a case alone.
pub data Form { word: Size, parsing: Parsing }

pub type DependentRelation = Relation where it is not :main_verb, "can't be main_verb"
pub data Connection { word: Size, head: Size, relation: DependentRelation }

// These two get their `mark` once they're accepted, and from then on it alone says what they fit.
pub data Construction { word: Size, name: Text, mark: Mark? = none }
pub Construction is Json { skip mark }
pub Construction is store.Row

pub data NoConstruction { word: Size, mark: Mark? = none }
pub NoConstruction is Json { skip mark }
pub NoConstruction is store.Row

// An answer has to go through this before it's judged.
pub fn Answer.normalized(self) -> Answer {
  :construction(said) = self else return self
  :construction(Construction { ..said, name: normalized(said.name) })
}

// The word whose construction the answer gives or denies.
pub fn Answer.named_word(self) -> Size? {
  match self {
    :construction(said) => said.word
    :no_construction(said) => said.word
    :main_verb(_) | :form(_) | :connection(_) | :implied_subject => none
  }
}

pub fn Answer.mark(self) -> Mark? {
  match self {
    :construction(said) => said.mark
    :no_construction(said) => said.mark
    :main_verb(_) | :form(_) | :connection(_) | :implied_subject => none
  }
}

// A name without its mark would stop fitting when it's corrected.
pub fn Answer.is_storable(self) -> Bool { @named_word() is none or @mark() is not none }

pub fn Answer.is_within(self, word_count: Int) -> Bool {
  match self {
    :main_verb(verb) => verb.word < word_count
    :form(form) => form.word < word_count
    :connection(link) => link.word < word_count and link.head < word_count
    :implied_subject => true
    :construction(said) => said.word < word_count
    :no_construction(said) => said.word < word_count
  }
}

// The word that the answer parses, places or names.
pub spec fn word_of(answer: Answer) -> Size? {
  match answer {
    :main_verb(verb) => verb.word
    :form(form) => form.word
    :connection(link) => link.word
    :implied_subject => none
    :construction(said) => said.word
    :no_construction(said) => said.word
  }
}

// Whether the answer is true of the diagram.
pub fn fits(diagram: Diagram, answer: Answer) -> Bool {
  match answer {
    :main_verb(verb) => diagram.nodes.get(verb.word) is some(node) and node.head is none
    :form(form) =>
      diagram.nodes.get(form.word) is some(node) and includes(node.parsing, form.parsing)
    :connection(link) => diagram.nodes.get(link.word) is some(node)
      and node.head == link.head
      and node.relation == link.relation
    :implied_subject => main_subject(diagram) is none
    :construction(said) => said.word < diagram.nodes.size and match said.mark {
      some(mark) => diagram.has_mark(said.word, mark)
      none => diagram.name(said.word) == said.name
    }
    :no_construction(said) => said.word < diagram.nodes.size and match said.mark {
      some(mark) => diagram.has_mark(said.word, mark)
      none => diagram.name(said.word) is none
    }
  }
}

// Returns an accepted answer as it's stored. It fits the same diagrams, and will go on fitting
// whatever they live on as.
pub fn as_kept(passage: Passage, answer: Answer) -> Answer {
  claim every diagram in passage.diagrams { fits(diagram, result) == fits(diagram, answer) }
  claim result.named_word() == answer.named_word()
  claim if answer.named_word() is none { result == answer } else { result.mark() is not none }

  word = answer.named_word() else return answer
  fitting = passage.diagrams.map(diagram => fits(diagram, answer))
  first = fitting.find(true) else panic("an accepted answer fits a diagram")
  mark = passage.diagrams[first].marks[word].last_where(it => {
    every at, diagram in passage.diagrams { diagram.has_mark(word, it) == fitting[at] }
  }) else panic("each name has a mark")

  if answer is :construction(said) {
    :construction(Construction { ..said, mark })
  } else {
    :no_construction(NoConstruction { word, mark })
  }
}

// Returns the word that's the main verb's subject. Other verbs' subjects don't count.
pub fn main_subject(diagram: Diagram) -> Size? {
  claim if result is some(word) { is_main_subject(diagram, word) }
  claim if result is none {
    every word in 0..diagram.nodes.size { not is_main_subject(diagram, word) }
  }

  diagram.nodes.find_where(node => {
    node.relation is :subject
      and node.head is some(head)
      and diagram.nodes.get(head) is some(verb)
      and verb.head is none
  })
}

pub spec fn is_main_subject(diagram: Diagram, word: Int) -> Bool {
  diagram.nodes.get(word) is some(node)
    and node.relation is :subject
    and any at, verb in diagram.nodes { node.head == at and verb.head is none }
}

// Whether a student who gave these answers may still be following the diagram.
pub fn is_open(diagram: Diagram, answers: [Answer]) -> Bool {
  answers.all(answer => fits(diagram, answer))
}

pub table Verdict      | is_mistake: Bool {
  accepted             | false
  other_reading        | false  // It fits an approved diagram, but one that earlier answers ruled out.
  extra_detail         | false  // It may be true, but says something that the instructor left out.
  possible_form        | true  // A listed reading allows it, but no diagram's does.
  impossible_form      | true
  wrong_relation       | true  // The head is right.
  wrong_connection     | true
  unknown_construction | false  // No passage has the name, so it may be a typing slip.
  wrong_construction   | true
}

pub Verdict is Json

// The rest of the library only decides whether a wrong form is possible, and whether a name is
// known.
pub fn judge(library: Catalog, passage: Passage, earlier: [Answer], answer: Answer) -> Verdict {
  require answer.is_within(passage.words.size)
  claim (result is :accepted) == any diagram in passage.diagrams {
    fits(diagram, answer) and every given in earlier { fits(diagram, given) }
  }

  // Nothing from an approved diagram is called wrong, and nothing else is called valid.
  claim (result is :accepted | :other_reading)
    == any diagram in passage.diagrams { fits(diagram, answer) }

  // A form is impossible exactly when no reading allows it that's listed for a word of that form,
  // here or in the rest of the library.
  claim (result is :impossible_form)
    == (answer is :form(form)
      and (every reading in passage.words[form.word].readings {
        not includes(reading, form.parsing) and not allows(reading, form.parsing)
      })
      and (every word in passage.words {
        if Spelling(word.text).matches(Spelling(passage.words[form.word].text)) {
          every reading in word.readings { not allows(reading, form.parsing) }
        }
      })
      and not is_possible(library, Spelling(passage.words[form.word].text), form.parsing))

  // Of the forms that no diagram has, just those that could be true of one are let off.
  claim if answer is :form(form)
      and every diagram in passage.diagrams { not fits(diagram, answer) } {
    (result is :extra_detail)
      == any diagram in passage.diagrams { allows(diagram.nodes[form.word].parsing, form.parsing) }
  }

  claim (result is :possible_form)
    == (answer is :form(form)
      and result is not :impossible_form
      and every diagram in passage.diagrams {
        not allows(diagram.nodes[form.word].parsing, form.parsing)
      })

  claim if result is :extra_detail { answer is :form(_) | :construction(_) }
  claim (result is :wrong_relation)
    == (answer is :connection(link)
      and (any diagram in passage.diagrams { diagram.nodes[link.word].head == link.head })
      and every diagram in passage.diagrams { not fits(diagram, answer) })

  // A name that no diagram has is let off if it's unknown, or else if an open diagram leaves the
  // word unnamed.
  spec fits_none = every diagram in passage.diagrams { not fits(diagram, answer) }
  claim (result is :unknown_construction)
    == (fits_none and answer is :construction(said) and not has_name(library, said.name))

  claim if fits_none and answer is :construction(said) and result is not :unknown_construction {
    (result is :extra_detail) == any diagram in passage.diagrams {
      is_open(diagram, earlier) and diagram.name(said.word) is none
    }
  }

  claim (result is :wrong_construction)
    == (fits_none
      and answer is :construction(_) | :no_construction(_)
      and result is not :unknown_construction | :extra_detail)

  diagrams = passage.diagrams
  if diagrams.any(diagram => fits(diagram, answer) and is_open(diagram, earlier)) {
    return :accepted
  }

  if diagrams.any(diagram => fits(diagram, answer)) { return :other_reading }

  match answer {
    :form(form) => {
      if diagrams.any(diagram => allows(diagram.nodes[form.word].parsing, form.parsing)) {
        return :extra_detail
      }

      // A reading that's listed for a word counts for every word of the same form. This passage is
      // read directly, so the claims about its own readings don't rest on the library's index.
      spelling = Spelling(passage.words[form.word].text)
      for word in passage.words {
        if word.readings.any(reading => allows(reading, form.parsing))
            and Spelling(word.text).matches(spelling) {
          return :possible_form
        }
      }

      prove every word in passage.words {
        if Spelling(word.text).matches(spelling) {
          every reading in word.readings { not allows(reading, form.parsing) }
        }
      }

      prove every reading in passage.words[form.word].readings {
        not includes(reading, form.parsing) and not allows(reading, form.parsing)
      }

      if is_possible(library, spelling, form.parsing) { :possible_form } else { :impossible_form }
    }
    :connection(link) => {
      has_head = diagrams.any(diagram => diagram.nodes[link.word].head == link.head)
      if has_head { :wrong_relation } else { :wrong_connection }
    }
    :main_verb(_) | :implied_subject => :wrong_connection
    :construction(said) => {
      if not has_name(library, said.name) { return :unknown_construction }
      may_be_unnamed =
        diagrams.any(diagram => diagram.name(said.word) is none and is_open(diagram, earlier))
      if may_be_unnamed { :extra_detail } else { :wrong_construction }
    }
    :no_construction(_) => :wrong_construction
  }
}

// Returns the features to point out in a wrong form, in the grammar's order. Any other verdict has
// none.
pub fn wrong_features(
  passage: Passage,
  earlier: [Answer],
  answer: Answer,
  verdict: Verdict,
) -> List<Feature>? {
  require answer.is_within(passage.words.size)
  claim (result is not none)
    == (answer is :form(_) and verdict is :possible_form | :impossible_form)

  claim if result is some(wrong) and answer is :form(form) {
    any at, first in passage.diagrams {
      is_open(first, earlier)
        and (every before in 0..at { not is_open(passage.diagrams[before], earlier) })
        and every feature: Feature {
          wrong.has(feature)
            == (form.parsing.has(feature)
              and not allows(first.nodes[form.word].parsing, [feature])
              and every diagram in passage.diagrams {
                not diagram.nodes[form.word].parsing.has(feature)
              })
        }
    }
  }

  :form(form) = answer else return none
  if verdict is not :possible_form | :impossible_form { return none }

  first_open = passage.diagrams.first_where(diagram => is_open(diagram, earlier))
    else panic("an attempt fits a diagram")

  // To point out what another diagram has, even one that's ruled out, would dismiss a valid
  // reading.
  Feature.all.filter(feature => {
    form.parsing.has(feature)
      and not allows(first_open.nodes[form.word].parsing, [feature])
      and not passage.diagrams.any(diagram => diagram.nodes[form.word].parsing.has(feature))
  })
}

// Returns the fewest earlier answers that the student would have to give up for this one.
pub fn conflicts(passage: Passage, earlier: [Answer], answer: Answer) -> List<Answer> {
  claim every given in result { earlier.has(given) }
  claim if passage.diagrams.any(diagram => fits(diagram, answer)) {
    any diagram in passage.diagrams {
      fits(diagram, answer) and every given in earlier { result.has(given) != fits(diagram, given) }
    }
  }

  claim every diagram in passage.diagrams {
    if fits(diagram, answer) {
      result.size <= earlier.count(given => not fits(diagram, given))
    }
  }

  fitting = passage.diagrams.filter(diagram => fits(diagram, answer))
  nearest =
    fitting.min_by(diagram => earlier.count(given => not fits(diagram, given))) else return []
  earlier.filter(given => not fits(nearest, given))
}
