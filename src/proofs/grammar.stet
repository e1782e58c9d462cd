// What `allows` is proved against. The code doesn't use any of this.
part of grammar

// The kinds of Greek word. `has` says which features each can have.
type Paradigm = finite_verb | participle | infinitive | pronoun | declined | uninflected

spec fn Paradigm.covers(self, features: [Feature]) -> Bool {
  every feature in features { @has(feature) }
}

spec fn Paradigm.has(self, feature: Feature) -> Bool {
  category = feature.category
  match self {
    :finite_verb => feature is :verb | :indicative | :subjunctive | :optative | :imperative
      or category is :tense | :voice | :person | :number
    :participle =>
      feature is :verb | :participle or category is :tense | :voice | :case | :number | :gender
    :infinitive => feature is :verb | :infinitive or category is :tense | :voice
    :pronoun => feature is :pronoun or category is :person | :case | :number | :gender
    :declined =>
      feature is :noun | :adjective | :article or category is :case | :number | :gender | :degree
    :uninflected => feature is :adverb | :preposition | :conjunction | :particle | :interjection
      or category is :degree
  }
}

// Whether one of the features takes the place of the reading's own. Every reading has a degree,
// which is the positive if it names none.
spec fn contradicts(reading: [Feature], features: [Feature]) -> Bool {
  any feature in features {
    not reading.has(feature)
      and (feature.category is :degree or any own in reading { own.category == feature.category })
  }
}

proof fn some_mood_suits(reading: Parsing, features: Parsing) {
  require reading.has(:verb), not has_category(reading, :mood)
  claim moods.any(mood => suits(mood, reading) and suits(mood, features))
    == Paradigm.all.any(it => it.covers(reading) and it.covers(features))

  prove every a in features {
    every b in features {
      if a.category is :mood and b.category is :mood { a == b }
    }
  }

  prove every mood in moods { suits(mood, reading) == paradigm_of(mood).covers(reading) } by {
    suits_paradigm(mood, reading)
  }

  prove every mood in moods {
    suits(mood, features)
      == (paradigm_of(mood).covers(features)
        and every feature in features { feature.category is not :mood or feature == mood })
  }
}

spec fn paradigm_of(mood: Feature) -> Paradigm {
  match mood {
    :infinitive => :infinitive
    :participle => :participle
    else => :finite_verb
  }
}

proof fn suits_paradigm(mood: Feature, features: Parsing) {
  require mood.category is :mood
  claim suits(mood, features)
    == (paradigm_of(mood).covers(features)
      and every feature in features { feature.category is not :mood or feature == mood })
}
