# Reviews

## 2027-01-09, at d1ffb5a
One small bug, in how words are matched. I found no lost data, panic or way into another person's work.

### Bug: a listed reading is called impossible if the apostrophe or breathing was typed another way
Each of these passages is a subject and ἐστιν, and the first word has just the reading that's given.

| Word 0 of passage A | Word 0 of passage B | B's reading, sent for A's word | Right | Got |
|-|-|-|-|-|
| `τοῦτ’` (U+2019), pronoun nominative singular neuter | `τοῦτʼ` (U+02BC) | pronoun accusative singular neuter | `possible_form` | `impossible_form` |
| `῎Εργα` (U+1FCE, then Ε), noun nominative plural neuter | `ἔργα` | noun accusative plural neuter | `possible_form` | `impossible_form` |
| `῾Η` (U+1FFE, then Η), article nominative singular feminine | `῎Η` (U+1FCE, then Η) | conjunction | `impossible_form` | `possible_form` |

In the first two, the student is told "Your instructor lists no reading, in any passage, in which…", though B lists
it. That breaks rule 2, since NOTES.md makes words the same form if they differ only in capitals, punctuation at
either end or Unicode encoding. In the third, ἡ and ἤ are taken for one word. Digital Greek texts use each of these
spellings and they look alike, so an instructor who pastes from two sources wouldn't notice.

With U+2019, `'` or U+1FBD in B, or `Ἔργα` in A, the verdict is right. The first also happens within one passage, and
the repeated word then isn't numbered. Either verdict is a mistake, so counts aren't affected.

### For the owner to decide
I saw each of these. They follow NOTES.md, but could hurt a user.
1. **Correcting names can change a student's translation.** Two diagrams differ only in name and translation:
   "objective" with "Christ's love", and "subjective" with "love for Christ". Ann finishes the first, and the instructor
   swaps the names to mend them. Her word still says "objective", and `is_yours` moves to "love for Christ". Rule 10
   says that a correction never moves her to another reading. If the instructor mends just the first name, so that both
   are "subjective", that gets 409, though nothing was moved or dropped.
2. **One slip can make a sentence every second one, for good.** On the example passage, answer "aorist" for ἐραυνᾶτε,
   and then finish the indicative reading. "command", from the other diagram, is now missed. With five more passages
   that lack that name, `/next` gave John 5:39 five times in ten, and each clean finish left the count at 1. There, only
   the imperative reading clears it, and nothing says so.
3. **`wrong_features` can be empty for an ordinary slip** (the open question in NOTES.md). ἡμέρας is approved as genitive
   singular and as accusative plural. After "genitive" is accepted, "noun genitive plural feminine" gets `[]` and no
   hint, where the ticket's rule gives `["plural"]`.
4. **It can also list what may be true of an open diagram.** Diagram 0 parses a word as a masculine noun, and diagram 1
   as "pronoun genitive plural". "pronoun third_person genitive plural feminine" gets "That may be so". With dative, the
   student is told that third person, dative and feminine don't fit, though only the case is wrong for diagram 1.
5. **Progress gives names away.** After the slip in 2, `/progress` and `/next` show "command" before it's asked for.
6. **Mending one wrong relation deletes every attempt at that passage,** since the revision gets 409 and the passage has
   to be removed.

### What I tried
All of it was against the built server.
- The ticket's kinds of wrong form, malformed answers, a forged `mark`, about 30 pairs of spellings, and odd names
  (NUL, invisible characters, ones that grow as they're normalized). Every offered choice could be sent back.
- About 13,600 random answers in 60 small libraries, with restarts, against a model of my own for verdicts,
  `wrong_features`, finished diagrams, counts and `/next`. They all agreed. 600 random revisions lost no parsing and
  reopened no attempt that an answer had finished.
- A stranger and a student on the instructor's routes, a retired instructor's token, a name that's taken again after
  its account is deleted, repeated idempotency keys, 100 races between conflicting answers, a second server on the same
  data, and a kill while six students were answering.
- 256 words, 32 readings and 64 diagrams, answered one feature at a time (0.11 s at worst) and renamed 30 times (0.2 s).
  With 10,000 passages of up to 60 words, all started by one student, `/next` took 0.1 s and a restart 1.7 s.
