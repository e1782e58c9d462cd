// How a passage is stored, and how its older layouts are read.
part of passage

pub Passage is store.Row {
  version = 3

  // Names that were different may now be one, as if a revision had corrected them.
  fn upgrade(take old: PassageV2) -> Passage {
    claim every diagram in result.diagrams { has_own_names(diagram) }

    // A row may be upgraded again at each start, and most have nothing to change.
    if old.diagrams.all(diagram => every word, node in diagram.nodes {
      diagram.name(word) == node.name()
    }) {
      return Passage {
        reference: old.reference,
        words: old.words,
        diagrams: old.diagrams,
        constructions: old.constructions,
      }
    }

    diagrams = with_names_and_marks(old.diagrams, node => node.name())
    marks = List.filled_by(
      old.words.size,
      word => assign_marks(
        diagrams.map(diagram => diagram.name(word)),
        old.diagrams.map(diagram => diagram.marks.get(word)),
      ),
    )

    Passage {
      reference: old.reference,
      words: old.words,
      diagrams,
      constructions: constructions_in(diagrams),
    }.with_marks(marks)
  }
}

// A passage as it was saved when its names were only `folded`.
type PassageV2 { reference: Label, words: Words, diagrams: List<Diagram>, constructions: Set<Text> }
  claim @diagrams.size > 0
  claim every word in @words { has_distinct_readings(word) }
  claim every diagram in @diagrams { is_diagram_of(diagram, @words) }
  claim every diagram in @diagrams { is_tree(diagram) }
  claim every diagram in @diagrams { diagram.marks.all(marks => has_room(marks)) }

pub PassageV2 is store.Row {
  version = 2

  // Saved attempts may have the marks that this gives, so it mustn't follow changes to `name`.
  fn upgrade(take old: PassageV1) -> PassageV2 {
    PassageV2 {
      reference: old.reference,
      words: old.words,
      diagrams: with_names_and_marks(old.diagrams, node => folded(try node.construction)),
      constructions: old.constructions,
    }
  }
}

// A passage as it was saved before its diagrams had `names` and `marks`.
type PassageV1 { reference: Label, words: Words, diagrams: List<Diagram>, constructions: Set<Text> }
  claim @diagrams.size > 0
  claim every word in @words { has_distinct_readings(word) }
  claim every diagram in @diagrams { is_diagram_of(diagram, @words) }
  claim every diagram in @diagrams { is_tree(diagram) }

pub PassageV1 is store.Row
