// The terms in which instructors and students describe a word's form and its place in a sentence.
part proofs/grammar

import json { Json }

pub type Category = part_of_speech | tense | voice | mood | person | case | number | gender | degree
pub Category is Json

// There's no "middle or passive". A form that could be either has two readings.
pub table Feature | category: Category {
  verb            | :part_of_speech
  noun            | :part_of_speech
  pronoun         | :part_of_speech
  adjective       | :part_of_speech
  article         | :part_of_speech
  adverb          | :part_of_speech
  preposition     | :part_of_speech
  conjunction     | :part_of_speech
  particle        | :part_of_speech
  interjection    | :part_of_speech
  present         | :tense
  imperfect       | :tense
  future          | :tense
  aorist          | :tense
  perfect         | :tense
  pluperfect      | :tense
  future_perfect  | :tense
  active          | :voice
  middle          | :voice
  passive         | :voice
  indicative      | :mood
  subjunctive     | :mood
  optative        | :mood
  imperative      | :mood
  infinitive      | :mood
  participle      | :mood
  first_person    | :person
  second_person   | :person
  third_person    | :person
  nominative      | :case
  genitive        | :case
  dative          | :case
  accusative      | :case
  vocative        | :case
  singular        | :number
  dual            | :number
  plural          | :number
  masculine       | :gender
  feminine        | :gender
  neuter          | :gender
  comparative     | :degree
  superlative     | :degree
}

pub Feature is Json

// All or part of a word's grammatical reading, in any order.
pub type Parsing = List<Feature>
  where is_parsing(it), "needs at least one feature, and at most one of each category"

fn is_parsing(features: [Feature]) -> Bool {
  not features.is_empty()
    and Category.all.all(category => features.count(feature => feature.category == category) <= 1)
}

pub fn includes(whole: [Feature], part: [Feature]) -> Bool {
  claim result == every feature in part { whole.has(feature) }

  part.all(feature => whole.has(feature))
}

pub fn is_same(a: [Feature], b: [Feature]) -> Bool { includes(a, b) and includes(b, a) }

pub fn has_category(parsing: [Feature], category: Category) -> Bool {
  parsing.any(feature => feature.category == category)
}

// Words of one kind are offered the same constructions.
pub fn kind_of(parsing: [Feature]) -> Feature {
  parsing.first_where(feature => feature.category is :mood)
    else parsing.first_where(feature => feature.category is :case)
    else parsing.first_where(feature => feature.category is :part_of_speech)
    else panic("every reading has a part of speech")
}

// Whether a word with this reading could have all the features, counting those that its instructor
// may have left out, such as a pronoun's person.
pub fn allows(reading: Parsing, features: Parsing) -> Bool {
  claim if includes(reading, features) { result }
  claim if result { not contradicts(reading, features) }

  // An instructor may list a reading that fits no paradigm, and only the claims above cover that.
  claim if has_category(reading, :part_of_speech) and Paradigm.all.any(it => it.covers(reading)) {
    result
      == (not contradicts(reading, features)
        and Paradigm.all.any(it => it.covers(reading) and it.covers(features)))
  }

  if includes(reading, features) { return true }
  if not reading.has(:verb) or has_category(reading, :mood) { return can_add(reading, features) }

  // What a verb inflects for depends on its mood, so try each one.
  proof some_mood_suits(reading, features)
  features.all(feature => reading.has(feature) or not has_category(reading, feature.category))
    and moods.any(mood => suits(mood, reading) and suits(mood, features))
}

const moods = [Feature.indicative, :subjunctive, :optative, :imperative, :infinitive, :participle]

fn suits(mood: Feature, features: [Feature]) -> Bool { can_add([:verb, mood], features) }

fn can_add(reading: [Feature], features: [Feature]) -> Bool {
  features.all(
    feature => reading.has(feature)
      or (inflects_for(reading, feature.category) and not has_category(reading, feature.category))
  )
}

fn inflects_for(reading: [Feature], category: Category) -> Bool {
  is_declined = [
    Feature.noun,
    Feature.pronoun,
    Feature.adjective,
    Feature.article,
    Feature.participle,
  ].any(kind => reading.has(kind))
  is_finite = reading.has(:verb) and not reading.has(:participle) and not reading.has(:infinitive)
  match category {
    :tense | :voice | :mood => reading.has(:verb)
    :person => is_finite or reading.has(:pronoun)
    :number => is_finite or is_declined
    :case | :gender => is_declined
    :part_of_speech | :degree => false  // A reading with no degree is the positive.
  }
}

// What a word is to the word that it depends on.
pub table Relation      | label: Str {
  main_verb             | "main verb"
  subject               | "subject"
  direct_object         | "direct object"
  indirect_object       | "indirect object"
  predicate             | "predicate"
  complement            | "complement"
  article               | "article"
  modifier              | "modifier"
  adverbial             | "adverbial"
  apposition            | "apposition"
  object_of_preposition | "object of a preposition"
  conjunction           | "conjunction"
  coordinate            | "coordinate"
  address               | "address"
  particle              | "particle"
}

pub Relation is Json

expect Parsing.of([:plural, :noun]) is not none
expect Parsing.of([]) is none
expect Parsing.of([:verb, :middle, :passive]) is none
expect includes([:noun, :dative, :plural], [:plural, :noun])
expect not includes([:noun, :dative], [:noun, :plural])
expect kind_of([:verb, :genitive, :participle]) is :participle
expect kind_of([:noun, :plural, :genitive]) is :genitive
expect kind_of([:present, :verb]) is :verb
expect allows([:verb, :imperative], [:present, :second_person, :plural])
expect allows([:verb, :participle], [:genitive, :plural])
expect not allows([:verb, :infinitive], [:plural])
expect not allows([:verb, :indicative], [:genitive])
expect not allows([:adjective, :dative], [:comparative])

// A verb whose mood was left out could have any that suits its other features.
expect allows([:verb, :present], [:participle, :genitive])
expect allows([:verb, :present], [:genitive])
expect not allows([:verb, :present], [:indicative, :genitive])
expect not allows([:verb, :present], [:infinitive, :plural])
expect not allows([:verb, :third_person], [:participle])
