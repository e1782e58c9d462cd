// How an accepted name outlives its spelling. A revision can't rewrite students' attempts, so they
// store a mark in place of the name. The diagrams that the name fitted have that mark on its word,
// and pass it on to whatever they live on as.

// Each word numbers its own.
pub type Mark = Size

// A revision raises a word's highest mark by at most 64, so no passage comes near this.
pub fn has_room(marks: [Mark]) -> Bool { marks.all(mark => mark < 1 << 55) }

// Returns each word's marks in diagram `at` of a new passage, where a name's mark is the position
// of the first diagram that gives it. `names` has what each diagram calls each word.
pub fn first_marks(names: [List<Text?>], at: Size) -> List<List<Mark>> {
  require at < names.size

  List.filled_by<List<Mark>>(names[at].size, word => {
    [names[..at].find_where(other => other.get(word) == some(names[at][word])) else at]
  })
}

// Returns one word's marks in each revised diagram. `names` has what each calls the word, and
// `inherited` has the marks that each gets from its forebears, or none if it was added. Each name
// ends up with a mark that's on just the diagrams that give it. An old mark serves if it can, so
// correcting a name adds nothing to the passage, however often it's done.
pub fn assign_marks(names: [Text?], inherited: [List<Mark>?]) -> List<List<Mark>> {
  require names.size == inherited.size
  require inherited.all(given => given is none or given is some(marks) and has_room(marks))
  claim result.size == names.size
  claim never panics  // A passage's upgrade mustn't.

  // A diagram keeps the marks that it inherits, and gains none that another one inherits.
  claim every at, given in inherited {
    if given is some(own) {
      (every mark in own { result[at].has(mark) })
        and every mark in result[at] { own.has(mark) or not is_inherited(inherited, mark) }
    }
  }

  positions = List.filled_by(names.size, at => Size(at))
  by_name = positions.group_by(at => names[at])
  groups = positions.map(at => by_name[names[at]])
  prove every group in groups {
    group.size > 0 and every other in group { other < names.size }
  }

  carried = positions.map(at => inherited[at] else {
    // An answer fits an added diagram if it fits one that gives the word the same name.
    merged(groups[at].filter_map(other => inherited[other]))
  })

  prove every marks in carried { has_room(marks) }
  marked = holders(carried)
  unused = (merged(carried).max() else -1) + 1
  positions.map(at => {
    group = groups[at]
    if marked.has(group) { carried[at] } else { carried[at] + [unused + group[0]] }
  })
}

// For each mark, returns the positions of the diagrams that have it.
fn holders(marks: [List<Mark>]) -> Set<List<Size>> {
  var by_mark = Map<Mark, List<Size>>()
  for at, own in marks {
    for mark in own { by_mark.get_or_insert(mark, []).push(at) }
  }

  Set.of(by_mark.values())
}

spec fn is_inherited(inherited: [List<Mark>?], mark: Mark) -> Bool {
  any given in inherited { given is some(marks) and marks.has(mark) }
}

pub fn merged(lists: [List<Mark>]) -> List<Mark> {
  claim every mark: Mark {
    result.has(mark) == any list in lists { list.has(mark) }
  }

  var marks = lists.flat_map(list => list).sorted()
  marks.dedup()
  marks
}

expect first_marks([["a", none], ["b", none], ["b", "a"]], 2) == [[1], [2]]
expect assign_marks(["a", none, "a"], [none, none, none]) == [[0], [1], [0]]

// Names are corrected, made the same and made different, and a diagram is added.
expect assign_marks(["b", "c"], [[0], [1]]) == [[0], [1]]
expect assign_marks(["a", "a"], [[0], [1]]) == [[0, 2], [1, 2]]
expect assign_marks(["a", "b"], [[0], [0]]) == [[0, 1], [0, 2]]
expect assign_marks(["a", "b"], [[0, 2], [1, 2]]) == [[0, 2], [1, 2]]
expect assign_marks(["a", "c", "a"], [none, none, [0]]) == [[0], [2], [0]]
