# Reviews

## 2027-01-09, at d1ffb5a
One small bug, in how words are matched. I found no lost data, panic or way into another person's work.

### Bug: a listed reading is called impossible if the apostrophe or breathing was typed another way
Each of these passages is a subject and ἐστιν, and the first word has just the reading that's given.

| Word 0 of passage A | Word 0 of passage B | B's reading, sent for A's word | Right | Got |
|-|-|-|-|-|
| `τοῦτ’` (U+2019), pronoun nominative singular neuter | `τοῦτʼ` (U+02BC) | pronoun accusative singular neuter | `possible_form` | `impossible_form` |
| `῎Εργα` (U+1FCE, then Ε), noun nominative plural neuter | `ἔργα` | noun accusative plural neuter | `possible_form` | `impossible_form` |
| `῾Η` (U+1FFE, then Η), article nominative singular feminine | `῎Η` (U+1FCE, then Η) | conjunction | `impossible_form` | `possible_form` |

In the first two, the student is told "Your instructor lists no reading, in any passage, in which…", though B lists
it. That breaks rule 2, since NOTES.md makes words the same form if they differ only in capitals, punctuation at
either end or Unicode encoding. In the third, ἡ and ἤ are taken for one word. Digital Greek texts use each of these
spellings and they look alike, so an instructor who pastes from two sources wouldn't notice.

With U+2019, `'` or U+1FBD in B, or `Ἔργα` in A, the verdict is right. The first also happens within one passage, and
the repeated word then isn't numbered. Either verdict is a mistake, so counts aren't affected.

### For the owner to decide
I saw each of these. They follow NOTES.md, but could hurt a user.
1. **Correcting names can change a student's translation.** Two diagrams differ only in name and translation:
   "objective" with "Christ's love", and "subjective" with "love for Christ". Ann finishes the first, and the instructor
   swaps the names to mend them. Her word still says "objective", and `is_yours` moves to "love for Christ". Rule 10
   says that a correction never moves her to another reading. If the instructor mends just the first name, so that both
   are "subjective", that gets 409, though nothing was moved or dropped.
2. **One slip can make a sentence every second one, for good.** On the example passage, answer "aorist" for ἐραυνᾶτε,
   and then finish the indicative reading. "command", from the other diagram, is now missed. With five more passages
   that lack that name, `/next` gave John 5:39 five times in ten, and each clean finish left the count at 1. There, only
   the imperative reading clears it, and nothing says so.
3. **`wrong_features` can be empty for an ordinary slip** (the open question in NOTES.md). ἡμέρας is approved as genitive
   singular and as accusative plural. After "genitive" is accepted, "noun genitive plural feminine" gets `[]` and no
   hint, where the ticket's rule gives `["plural"]`.
4. **It can also list what may be true of an open diagram.** Diagram 0 parses a word as a masculine noun, and diagram 1
   as "pronoun genitive plural". "pronoun third_person genitive plural feminine" gets "That may be so". With dative, the
   student is told that third person, dative and feminine don't fit, though only the case is wrong for diagram 1.
5. **Progress gives names away.** After the slip in 2, `/progress` and `/next` show "command" before it's asked for.
6. **Mending one wrong relation deletes every attempt at that passage,** since the revision gets 409 and the passage has
   to be removed.

### What I tried
All of it was against the built server.
- The ticket's kinds of wrong form, malformed answers, a forged `mark`, about 30 pairs of spellings, and odd names
  (NUL, invisible characters, ones that grow as they're normalized). Every offered choice could be sent back.
- About 13,600 random answers in 60 small libraries, with restarts, against a model of my own for verdicts,
  `wrong_features`, finished diagrams, counts and `/next`. They all agreed. 600 random revisions lost no parsing and
  reopened no attempt that an answer had finished.
- A stranger and a student on the instructor's routes, a retired instructor's token, a name that's taken again after
  its account is deleted, repeated idempotency keys, 100 races between conflicting answers, a second server on the same
  data, and a kill while six students were answering.
- 256 words, 32 readings and 64 diagrams, answered one feature at a time (0.11 s at worst) and renamed 30 times (0.2 s).
  With 10,000 passages of up to 60 words, all started by one student, `/next` took 0.1 s and a restart 1.7 s.

## 2027-01-09, at cdc4e94
A second look, where the review above didn't go. One very small new bug, and the one above is still open. The first two
cases for the owner matter more than either.

### Bug: an elided word in capitals is taken for another word
The passages are made as in the table above.

| Word 0 of passage A | Word 0 of passage B | B's reading, sent for A's word | Right | Got |
|-|-|-|-|-|
| `ὍΣ’`, pronoun nominative | `ὅσ’` (for ὅσα) | pronoun accusative | `possible_form` | `impossible_form` |

The student is told that no passage lists the reading, though B does. That breaks rule 2, since the words differ only
in capitals. `ΠΑ͂Σ’` and `πᾶσ’` do the same. With `Ὅσ’` in A, or with `ὍΣΑ` and `ὅσα`, the verdict is right. It takes an
elision after Σ in accented capitals, which is rare, and counts aren't affected.

### For the owner to decide
I saw each of these. In 1 and 2, the program follows the exact rule for revisions in NOTES.md, but that rule goes against
rule 10, "Correcting a name never … moves me to another reading". Both use ἡ ἀγάπη τοῦ Χριστοῦ συνέχει ἡμᾶς, where word
3 is a "subjective genitive" ("Christ's love") or an "objective genitive" ("love for Christ").
1. **Mending a name while adding or moving a diagram gives a student the opposite reading.** The passage has one diagram,
   "objective genitve", and Ann finishes it. In one revision, the instructor mends the spelling and adds the subjective
   diagram in front. README.md says that a revision gets 409 if it "both moves and renames" a diagram, but this gets 200.
   Ann's word now shows "subjective genitive", and "Christ's love" `is_yours`. If she answers "objective genitive", she's
   told "you're following one in which the construction of Χριστοῦ is “subjective genitive”". Swapping the diagrams while
   spelling out "subj. gen." and "obj. gen." moves her too.
2. **Saving a passage unchanged can reopen a diagram that was ruled out.** Ann finishes the second diagram, the objective
   one. The instructor drops both names, and she still has one open diagram. The instructor sends that same passage
   again, and she has two. Once the names are put back, her word shows "subjective genitive", and both diagrams are hers.
   Without the repeated `PUT`, she keeps her own reading. NOTES.md says that a corrected name never reopens a diagram.
3. **Two choices can look the same, and one is a mistake.** One passage has "objective genitive", and another has it
   pasted with a soft hyphen (U+00AD) inside. Both are offered, and the second is `wrong_construction` in the first
   passage, which adds to the student's count. "Colwell's rule" with `'` and with `’` are two names too. Invisible
   characters are ignored in Greek words, but not in names.
4. **An editor's brackets within a word make it another form.** `[ἐκ]βάλλον` isn't `ἐκβάλλον`, and `ἐστι(ν)` isn't `ἐστιν`,
   so a reading that's listed for one is called impossible for the other. Critical editions print words that way. The
   same goes for a lunate sigma (`φῶϲ`), a footnote's number (`λόγος¹`), and a no-break space in `ὅ τι`.

### What I tried
All of it was against the built server.
- 1,200 random passages, followed question by question, against a model of my own for `missing`, the choices (about 1,500
  lists were cut at 100) and the open diagrams, while the library changed. About 9,800 revisions among 4,400 answers
  with names, against a model of NOTES.md's rule for which are refused and what each accepted name goes on fitting.
  They all agreed.
- Upgrades from the builds at 9eb4216, 6d9248b and ce829ea, the last with 8,000 passages. Attempts, progress and answer keys
  were unchanged, and attempts that were under way could be finished.
- Each data file cut short, emptied, corrupted and removed, after a stop and after a kill. The server lost nothing,
  refused to start, or logged what it cut off. A linked data folder works. When I swapped an older copy in under a running
  server, one more answer was accepted, which that copy lacked after a restart, and later ones got 503.
- Malformed passages, odd paths and cursors, paging while passages are removed, look-alike account names, starts with
  a refused instructor's name or password, and answers racing with a revision and the removal of an account or passage.
- 64 diagrams of 256 words that are alike to the last word (0.4 s to revise), and 300 regroupings of a passage's names.
  With 10,000 passages of 100 to 256 words and four diagrams, `/next` took 0.6 s, and a restart 12 s and 2.2 GB. With
  memory full, a new passage got 507, and an answer was still saved.
