// The library's passages, indexed by what they list. The store keeps the indexes up to date with
// each change, and builds them again at each start.
import server/store
import ./grammar { Feature, Parsing, allows, kind_of }
import ./passage { Diagram, Passage }
import ./spelling { Spelling }

pub type Catalog = store.Table<Text, Passage, store.InMemory, PassageIndexes>

pub data PassageIndexes {
  reading: store.Index<(Text, u64)>,  // a `Spelling`'s key, and a reading's features as bits
  construction: store.Index<Text>,    // names, and the relations that stand in for them
  name: store.Index<Text>,
  kind_and_name: store.Index<(Text, Text)>,
}

pub PassageIndexes is store.Indexes<Text, Passage> {
  fn add_keys(edit self, _id: Text, passage: Passage) {
    claim every name: Text {
      @construction.has(name) == ((old @construction).has(name) or passage.constructions.has(name))
    }

    claim every name: Text {
      @name.has(name) == ((old @name).has(name) or gives_name(passage.diagrams, name))
    }

    for name in passage.constructions { @construction.add(name) }
    for at, diagram in passage.diagrams {
      invariant every name: Text {
        @name.has(name) == ((old @name).has(name) or gives_name(passage.diagrams[..at], name))
      }

      for word, given in diagram.names {
        invariant every name: Text {
          @name.has(name)
            == ((old @name).has(name)
              or gives_name(passage.diagrams[..at], name)
              or any done in 0..word { diagram.names[done] == name })
        }

        if given is some(name) {
          @name.add(name)
          @kind_and_name.add((kind_of(diagram.nodes[word].parsing).name, name))
        }
      }
    }

    for word in passage.words {
      for key in Spelling(word.text).keys {
        for reading in word.readings { @reading.add((key, to_bits(reading))) }
      }
    }
  }
}

pub fn has_construction(library: Catalog, name: Str) -> Bool {
  claim result == any id: Text {
    library.row(id) is some(passage) and passage.constructions.has(name)
  }

  library.count_by(it => it.construction, name) > 0
}

// Whether any passage gives any word this name. A relation that stands in for one doesn't count.
pub fn has_name(library: Catalog, name: Str) -> Bool {
  claim result == any id: Text {
    library.row(id) is some(passage) and gives_name(passage.diagrams, name)
  }

  library.count_by(it => it.name, name) > 0
}

spec fn gives_name(diagrams: [Diagram], name: Str) -> Bool {
  any diagram in diagrams {
    any given in diagram.names { given == name }
  }
}

// Returns the first `limit` of the names that passages give to words of this kind, in order.
pub fn first_names(library: Catalog, kind: Feature, limit: Size) -> List<Text> {
  // Thousands of passages may share a name, so each step skips the rest of those.
  var names = List<Text>(), last = ""
  while names.size < limit
      and library.all_by(it => it.kind_and_name).under(kind.name).after((kind.name, last)).first()
        is some(row) {
    last = row.walk_key().1
    names.push(last)
  }

  names
}

// Whether any passage lists a reading that could have the features, for a word of that spelling.
pub fn is_possible(library: Catalog, spelling: Spelling, features: Parsing) -> Bool {
  for key in spelling.keys {
    // Most passages have καί, so each step skips the rest of those that list the same reading.
    var bits: u64 = 0
    while library.all_by(it => it.reading).under(key).after((key, bits)).first() is some(row) {
      bits = row.walk_key().1
      if allows(from_bits(bits), features) { return true }
    }
  }

  false
}

// A reading has a feature, so this is never 0.
fn to_bits(reading: Parsing) -> u64 { reading.sum(feature => bit_for(feature)) }

fn from_bits(bits: u64) -> Parsing {
  Parsing.of(Feature.all.filter(feature => (bits & bit_for(feature)) != 0))
    else panic("the index only has readings")
}

fn bit_for(feature: Feature) -> u64 { u64(1) << Int(feature) }

test "a reading is the same after a trip through the index" (reading: Parsing) {
  expect to_bits(reading) > 0 and grammar.is_same(from_bits(to_bits(reading)), reading)
}
