// How an accepted name outlives its spelling. A revision can't rewrite students' attempts, so they
// store a mark in place of the name. The diagrams that the name fitted have that mark on its word,
// and pass it on to whatever they live on as.

// Each word numbers its own.
pub type Mark = Size

// Returns one word's marks in each diagram. `names` has what each calls the word, and `inherited`
// has the marks that each gets from older diagrams, or none if it's new. Each name ends up with a
// mark that's on just the diagrams that give it. An old mark serves if it can, so correcting a name
// adds nothing to the passage, however often it's done.
pub fn assign_marks(names: [Text?], inherited: [List<Mark>?]) -> List<List<Mark>> {
  require names.size == inherited.size

  positions = List.filled_by(names.size, at => Size(at))
  groups = positions.group_by(at => names[at])
  var marks = positions.map(at => inherited[at] else {
    // An answer fits a new diagram if it fits one that gives the word the same name.
    merged(groups[names[at]].filter_map(other => inherited[other]))
  })

  var holders = Map<Mark, List<Size>>()
  for at in positions {
    for mark in marks[at] { holders.get_or_insert(mark, []).push(at) }
  }

  marked = Set.of(holders.values())
  var unused = (holders.keys().max() else -1) + 1
  for _, group in groups {
    if marked.has(group) { continue }
    for at in group { marks[at].push(unused) }
    unused += 1
  }

  marks
}

pub fn merged(lists: [List<Mark>]) -> List<Mark> {
  var marks = lists.flat_map(list => list).sorted()
  marks.dedup()
  marks
}

expect assign_marks(["a", none, "a"], [none, none, none]) == [[0], [1], [0]]

// Names are corrected, made the same and made different, and a diagram is added.
expect assign_marks(["b", "c"], [[0], [1]]) == [[0], [1]]
expect assign_marks(["a", "a"], [[0], [1]]) == [[0, 2], [1, 2]]
expect assign_marks(["a", "b"], [[0], [0]]) == [[0, 1], [0, 2]]
expect assign_marks(["a", "b"], [[0, 2], [1, 2]]) == [[0, 2], [1, 2]]
expect assign_marks(["a", "c", "a"], [none, none, [0]]) == [[0], [1], [0]]
