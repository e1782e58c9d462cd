import random
import unicode
import ./answers { as_kept }
import ./model
import ./revision { revised }
import ./samples {
  form, light, link, love, love_named, named, named_library, search, unnamed, verb,
}

// The feedback on an answer, as `give_answer` works it out.
fn told(passage: Passage, earlier: [Answer], answer: Answer, library: Catalog = Catalog()) -> Text {
  verdict = judge(library, passage, earlier, answer)
  wrong = wrong_features(passage, earlier, answer, verdict)
  feedback(library, passage, earlier, answer, verdict, wrong)
}

test "a question about a form names what's still missing" {
  expect prompt(light(), [], :form(0))
    == "Parse φῶς: give its part of speech, case, number and gender."
  expect prompt(light(), [form(0, [:noun, :singular, :neuter])], :form(0))
    == "Parse φῶς: give its case."
}

test "it doesn't ask for a feature that only some open diagrams have" {
  var draft = samples.draft(samples.search_json)
  draft.words[1].readings = [[:article, :plural], [:particle]]
  draft.diagrams[0].nodes[1].parsing = [:article, :plural]
  draft.diagrams[1].nodes[1].parsing = [:particle]
  passage = Passage(draft)
  expect missing_categories(passage, [], 1) == [:part_of_speech]
  expect missing_categories(passage, [form(1, [:article])], 1) == [:number]
}

test "a question about a connection names the word that it starts from" {
  expect prompt(light(), [], :subject(1))
    == "Which word is the subject of φωτίζει, or is the subject implied?"
  expect prompt(light(), [], :dependent(2))
    == "Which of the remaining words depends on ἄνθρωπον, and how?"
}

test "a word that's repeated is named with its number" {
  var draft = samples.draft(samples.wept_json)
  draft.words[2].text = "ὁ"
  expect prompt(Passage(draft), [], :head(2)) == "Which word does ὁ (word 2) depend on, and how?"
}

test "a repeated word has its number even if it was typed in two ways" {
  var draft = samples.draft(samples.darkness_json)
  draft.words[3].text = "το\u{300}"
  passage = Passage(draft)
  expect told(passage, [], link(0, 1, :article)) == "Yes, τὸ (word 0) depends on φῶς as article."
  expect told(passage, [], link(3, 1, :article))
    == "There's no approved reading in which το\u{300} (word 3) depends on φῶς as article."
}

test "an accepted answer says when it chose between readings" {
  expect told(light(), [], verb(1)) == "Yes, φωτίζει is the main verb."
  expect told(light(), [], link(3, 0, :modifier))
    == "Yes, ἐρχόμενον depends on φῶς as modifier. Another approved reading differs here, and we'll follow yours."
}

test "the other reading is called approved" {
  expect told(light(), [verb(1), form(3, [:masculine, :accusative])], link(3, 0, :modifier))
    == "In another approved reading, ἐρχόμενον depends on φῶς as modifier. But you're following one in which ἐρχόμενον is parsed as accusative masculine. Start the passage again to try the other."
}

test "a possible form is called possible" {
  expect told(light(), [], form(0, [:accusative]))
    .starts_with("That's a possible form, but it doesn't fit here.")
  expect told(light(), [], form(0, [:dative])).starts_with("That isn't a possible form.")
}

test "each other refusal says just what's wrong" {
  expect told(light(), [], link(2, 1, :subject))
    == "You've found a word that it can depend on, but there's no approved reading in which ἄνθρωπον depends on φωτίζει as subject."
  expect told(light(), [], link(2, 0, :direct_object))
    == "There's no approved reading in which ἄνθρωπον depends on φῶς as direct object."
  expect told(light(), [], verb(3))
    == "There's no approved reading in which ἐρχόμενον is the main verb."
  expect told(light(), [], :implied_subject)
    == "There's no approved reading in which the main verb's subject is implied."
  expect told(light(), [], form(0, [:accusative, :noun]))
    == "That's a possible form, but it doesn't fit here. There's no approved reading in which φῶς is parsed as noun accusative. What doesn't fit here: accusative."
  expect told(light(), [], form(0, [:dative]))
    == "That isn't a possible form. Your instructor lists no reading, in any passage, in which φῶς is parsed as dative. What doesn't fit here: dative."
}

test "feedback on a wrong form ends with the features that don't fit, if there are any" {
  expect told(light(), [], form(1, [:plural, :first_person, :verb, :future_perfect]))
    .ends_with(" plural. What doesn't fit here: future perfect, first person, plural.")
  expect told(light(), [], form(3, [:accusative, :neuter]))
    .ends_with(" is parsed as accusative neuter.")
}

test "a feature that the instructor left out isn't denied" {
  passage = Passage(samples.draft(samples.pray_json))
  expect told(passage, [], form(0, [:present]))
    == "That may be so, but it says more than your instructor's reading does. Give only the features that you're asked for."
}

test "feedback on a name gives no name but the student's own" {
  library = named_library()
  expect told(love(), [], unnamed(1), library) == "Yes, ἀγάπη has no named construction."
  expect told(love(), [], named(3, "possessive genitive"), library)
    == "Look again at the word. There's no approved reading in which the construction of Χριστοῦ is “possessive genitive”."
  expect told(love(), [], unnamed(3), library)
    == "Look again at the word. There's no approved reading in which Χριστοῦ has no named construction."
  expect told(love(), [], named(3, "objektive genitive"), library)
    == "No passage has a construction of that name. Check its spelling."
  expect told(love(), [], named(1, "command"), library)
    == "That may be so, but it says more than a reading that's open to you does, which names no construction there."
}

test "the reading that a student follows is called by its corrected name" {
  before = love_named(["a", "b"])
  after = revised(before, love_named(["c", "d"])) else panic("both are renamed")
  expect told(after, [as_kept(before, named(3, "b"))], named(3, "c"))
    == "In another approved reading, the construction of Χριστοῦ is “c”. But you're following one in which the construction of Χριστοῦ is “d”. Start the passage again to try the other."
}

// What a student sees, who can't tell encodings apart, or see spacing and invisible characters.
fn visible_chars(text: Str) -> List<Char> {
  unicode.nfc(text)
    .char_list()
    .filter(it => not it.is_space() and not unicode.is_default_ignorable(it))
}

test "no two words are asked about in a way that looks the same" (seed: u32) {
  var rng = random.new(seed)
  passage = model.random_passage(edit rng)
  prompts =
    List.filled_by(passage.words.size, word => visible_chars(prompt(passage, [], :head(word))))
  expect Set.of(prompts).size == prompts.size
}

// This reads the feedback as a student would, so it notices if two different answers are worded
// alike.
test "feedback never denies what an approved diagram says, or affirms what none does" (seed: u32) {
  var rng = random.new(seed), accepted = List<Answer>()
  passage = model.random_passage(edit rng)
  names = names_of(passage)
  valid =
    passage.diagrams.flat_map(it => model.truths(it)).map(it => visible_chars(statement(names, it)))
  for _ in 0..20 {
    answer = model.random_answer(edit rng, passage)
    verdict = model.verdict_on(passage, accepted, answer)
    (text, said) = (told(passage, accepted, answer), statement(names, answer))
    expect valid.has(visible_chars(said)) == (verdict is :accepted | :other_reading)
    match verdict {
      :accepted => {
        rules_one_out = passage.diagrams.any(
          it => model.has_all(it, accepted) and not model.has_all(it, [answer])
        )
        rest = if rules_one_out {
          " Another approved reading differs here, and we'll follow yours."
        } else {
          ""
        }

        expect text == "Yes, {said}.{rest}"
        accepted.push(answer)
      }
      :other_reading => {
        expect text.starts_with(
          "In another approved reading, {said}. But you're following one in which "
        )

        // It names some of their answers, and giving those up would be enough.
        kept = accepted.filter(it => not text.contains(statement(names, it)))
        expect model.verdict_on(passage, kept, answer) is :accepted
      }
      :extra_detail => expect not text.contains("no approved reading")
      :possible_form | :impossible_form => {
        wrong = model.wrong_features(passage, accepted, answer) else panic("the form is wrong")
        hint = if wrong.is_empty() {
          ""
        } else {
          " What doesn't fit here: {wrong.map(it => it.name).join(", ")}."
        }

        expect text.ends_with(" in which {said}.{hint}")
      }
      else => expect text.ends_with(" in which {said}.")
    }
  }
}
