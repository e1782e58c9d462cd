// How progress is stored, and how its older layout is read.
part of progress

pub Progress is store.Row {
  version = 2

  fn upgrade(take old: ProgressV1) -> Progress {
    var needs = Map<Text, Int>()
    for done, entry in old.needs.entry_list() {
      invariant every _, need in needs { 0 < need <= done * (1 << 32) }

      needs.get_or_insert(normalized(entry.key), 0) += entry.value
    }

    Progress { needs, latest: old.latest, attempts_begun: old.attempts_begun }
  }
}

// Progress as it was saved when invisible characters and apostrophes told names apart.
type ProgressV1 { needs: Map<Text, Int> = Map(), latest: Text? = none, attempts_begun: Size = 0 }
  claim every _, need in @needs { need > 0 }

  // So that counts can be added. It would take a billion mistakes to break this.
  claim @needs.size <= 1 << 30 and every _, need in @needs { need <= 1 << 32 }

pub ProgressV1 is store.Row
