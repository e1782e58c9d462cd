// Questions and feedback, in English.
import ./answers { Answer, Verdict, conflicts, fits, is_open, judge, wrong_features }
import ./catalog { Catalog }
import ./grammar { Category, Feature, has_category }
import ./passage { Passage }
import ./questions { Question }
import ./sketch { entry_of, names_shown }
import ./spelling { Spelling }

pub fn prompt(passage: Passage, answers: [Answer], question: Question) -> Text {
  names = names_of(passage)
  match question {
    :main_verb => "Which word is the main verb?"
    :form(word) => {
      missing = missing_categories(passage, answers, word).map(category => spaced(category.name))
      if missing.is_empty() {
        return "What else can you say about the form of {names[word]}?"
      }

      "Parse {names[word]}: give its {listed(missing)}."
    }
    :subject(verb) => "Which word is the subject of {names[verb]}, or is the subject implied?"
    :dependent(head) => "Which of the remaining words depends on {names[head]}, and how?"
    :head(word) => "Which word does {names[word]} depend on, and how?"
    :construction(word) => "Which construction does {names[word]} have, if any?"
  }
}

// Returns what's left to say of a word's form, whichever open diagram the student is following.
pub fn missing_categories(passage: Passage, answers: [Answer], word: Size) -> List<Category> {
  said = entry_of(passage, answers, word).parsing
  Category.all.filter(category => {
    not has_category(said, category) and passage.diagrams.all(diagram => {
      has_category(diagram.nodes[word].parsing, category) or not is_open(diagram, answers)
    })
  })
}

pub fn feedback(
  library: Catalog,
  passage: Passage,
  earlier: [Answer],
  answer: Answer,
  verdict: Verdict,
  wrong: List<Feature>?,
) -> Text {
  proved require answer.is_within(passage.words.size)
  proved require judge(library, passage, earlier, answer) returns _
  proved require verdict == judge(library, passage, earlier, answer)
  proved require wrong_features(passage, earlier, answer, verdict) returns _
  proved require wrong == wrong_features(passage, earlier, answer, verdict)

  // A student is told that a reading is valid exactly when an approved diagram has it.
  claim (result.starts_with("Yes, ") or result.starts_with("In another approved reading, "))
    == any diagram in passage.diagrams { fits(diagram, answer) }

  claim result.starts_with("Yes, ") == (verdict is :accepted)
  claim result.starts_with("That may be so") == (verdict is :extra_detail)
  claim result.starts_with("That's a possible form") == (verdict is :possible_form)
  claim result.starts_with("You've found a word that it can depend on")
    == (verdict is :wrong_relation)
  claim result.starts_with("There's no approved reading") == (verdict is :wrong_connection)
  claim result.starts_with("That isn't a possible form") == (verdict is :impossible_form)
  claim result.starts_with("No passage has") == (verdict is :unknown_construction)
  claim result.starts_with("Look again at") == (verdict is :wrong_construction)

  // No part of a reading is called impossible if it's listed for that form anywhere in the passage.
  claim if answer is :form(form) {
    every word in passage.words {
      if Spelling(word.text).matches(Spelling(passage.words[form.word].text)) {
        every reading in word.readings {
          if every feature in form.parsing { reading.has(feature) } {
            not result.starts_with("That isn't a possible form")
          }
        }
      }
    }
  }

  names = names_of(passage)
  said = statement(names, answer)
  hint = pointing_out(wrong)
  match verdict {
    :accepted => {
      is_choice =
        passage.diagrams.any(diagram => not fits(diagram, answer) and is_open(diagram, earlier))
      if is_choice {
        "Yes, {said}. Another approved reading differs here, and we'll follow yours."
      } else {
        "Yes, {said}."
      }
    }
    :other_reading => {
      // An earlier name is given as the word now shows it, and once however often it was answered.
      shown = names_shown(passage, earlier)
      against = Set.of(conflicts(passage, earlier, answer).map(given => match given.named_word() {
        some(word) => naming(names[word], shown[word])
        none => statement(names, given)
      })).keys()

      "In another approved reading, {said}. But you're following one in which {listed(against)}. Start the passage again to try the other."
    }
    :extra_detail if answer is :construction(_) => "That may be so, but it says more than a reading that's open to you does, which names no construction there."
    :extra_detail => "That may be so, but it says more than your instructor's reading does. Give only the features that you're asked for."
    :possible_form => "That's a possible form, but it doesn't fit here. There's no approved reading in which {said}.{hint}"
    :impossible_form => "That isn't a possible form. Your instructor lists no reading, in any passage, in which {said}.{hint}"
    :wrong_relation =>
      "You've found a word that it can depend on, but there's no approved reading in which {said}."
    :wrong_connection => "There's no approved reading in which {said}."
    :unknown_construction => "No passage has a construction of that name. Check its spelling."
    :wrong_construction => "Look again at the word. There's no approved reading in which {said}."
  }
}

// The sentence that ends feedback on a wrong form, with the space before it.
fn pointing_out(wrong: List<Feature>?) -> Text {
  features = wrong else return ""
  if features.is_empty() { return "" }
  " What doesn't fit here: {features.map(feature => spaced(feature.name)).join(", ")}."
}

fn statement(names: [Text], answer: Answer) -> Text {
  match answer {
    :main_verb(verb) => "{names[verb.word]} is the main verb"
    :form(form) => {
      features =
        form.parsing.sorted_by(feature => Int(feature)).map(feature => spaced(feature.name))
      "{names[form.word]} is parsed as {features.join(" ")}"
    }
    :connection(link) => "{names[link.word]} depends on {names[link.head]} as {link.relation.label}"
    :implied_subject => "the main verb's subject is implied"
    :construction(said) => naming(names[said.word], said.name)
    :no_construction(said) => naming(names[said.word], none)
  }
}

fn naming(word: Str, construction: Text?) -> Text {
  name = construction else return "{word} has no named construction"
  "the construction of {word} is “{name}”"
}

// What to call each word. A form that the sentence repeats is told apart by its number.
fn names_of(passage: Passage) -> List<Text> {
  keys = passage.words.map(word => Spelling(word.text).keys)
  var uses = Map<Text, Int>()
  for own in keys {
    for key in own { uses.increment(key) }
  }

  List.filled_by(passage.words.size, word => {
    text = passage.words[word].text
    if keys[word].any(key => uses.get(key) != 1) { "{text} (word {word})" } else { text }
  })
}

fn spaced(term: Str) -> Text { term.replace("_", " ") }

fn listed(items: [Text]) -> Text {
  if items.size < 2 { return items.join("") }
  "{items[..items.size - 1].join(", ")} and {items[items.size - 1]}"
}
