import ./answers { as_kept }
import ./samples { form, love, love_named, named, named_library }

fn offered(library: Catalog, passage: Passage, answers: [Answer] = []) -> List<Text> {
  choices_for(library, passage, answers + [form(3, [:noun, :genitive])], 3)
}

test "the choices are the library's names for that kind of word" {
  expect offered(named_library(), love())
    == ["objective genitive", "possessive genitive", "subjective genitive"]
}

fn numbered(count: Size) -> List<Text> { List.filled_by(count, at => "n{at.zero_pad(3)}") }

test "past 100, they're the open diagrams' names and the first of the others" {
  var library = Catalog()
  for name in numbered(each(98, 99, 100, 150)) { library.put(name, love_named([name])) }
  passage = love_named(["z", "n005", "y", ""])
  library.put("own", passage)
  expect offered(library, passage) == numbered(98) + ["y", "z"]
}

test "a diagram that's ruled out has no place kept for its name" {
  var library = Catalog()
  for name in numbered(100) { library.put(name, love_named([name])) }
  passage = love_named(["z", "y"])
  library.put("own", passage)
  expect offered(library, passage, [as_kept(passage, named(3, "z"))]) == numbered(99) + ["z"]
}
