// How an attempt is stored, and how its older layout is read.
part of attempt

pub Attempt is store.Row {
  version = 2

  // An accepted name goes by its mark, so its spelling doesn't matter.
  fn upgrade(take old: AttemptV1) -> Attempt {
    Attempt {
      number: old.number,
      answers: old.answers,
      missed: Set.of(old.missed.map(name => normalized(name))),
      asks_for_names: old.asks_for_names,
    }
  }
}

// An attempt as it was saved when invisible characters and apostrophes told names apart.
type AttemptV1 {
  number: Size,
  answers: List<Answer> = [],
  missed: Set<Text> = Set(),
  asks_for_names: Bool = false,
}
  claim every answer in @answers { answer.is_storable() }

pub AttemptV1 is store.Row

// An attempt from before names were asked for is read with `asks_for_names` false, which is right
// if it was finished. It takes the passage to tell, so `upgrade` can't. One that's still under way
// goes through this before its next answer, and is like any other from then on.
pub fn Attempt.catch_up(edit self) { @asks_for_names = true }
