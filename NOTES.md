# Notes

## What must always hold
README.md and the comments on claims refer to these by number.

1. **Answers.** My answer is accepted exactly when it fits an approved diagram together with my earlier accepted
   answers.
2. **Valid readings.** I'm never told that something is wrong if my instructor listed it as valid. What an approved
   diagram says of a word, including its name, is never a mistake, and a feature that it gives the word is never
   pointed out as not fitting. Each open diagram's name is among my choices. A reading that any passage lists for a
   form is never called impossible, however its capitals, apostrophe or breathing were typed.
3. **Questions.** I can always finish. Whichever approved reading I'm following, the next question has an answer in it.
4. **Diagrams.** My finished diagram has every word exactly once, and is one that my instructor approved.
5. **Practice.** If another sentence practices a construction that I've missed, my next sentence does.
6. **Access.** Only the instructor can change a passage, and only I can see or change my work. Once a new instructor
   is created, no earlier one can change a passage or fetch its answer key.
7. **Keeping answers.** An answer that was accepted stays accepted, even if the server crashes or the passage is
   revised. Correcting a name doesn't move me to another reading, apart from the limits on twins in README.md, and a
   revision that changes no diagram never changes which ones are open to me.
8. **Keeping counts.** Changing the library never changes my counts, though it may hide one.
9. **Finishing.** Finishing clears a named construction only if my own diagram shows it. For a name that only another
   reading has, it just takes back what that attempt added, so I'm left with no new need for it.
10. **Hints.** Only features that I gave are pointed out, so the right one is never given away.

## Other rules that a user would notice

### Accounts
- There's no password reset.
- A name that was given at a start counts as used, even if it was a student's, so it can't become the instructor's
  once that account is deleted.

### Passages
- A diagram has exactly one main verb. The instructor supplies an implied one as a word, such as `[ἐστιν]`, and hangs
  a second on the first as its `coordinate`.
- A form is a set of features, with at most one of each category. A form that's middle or passive has two readings,
  and an answer that gives both voices is refused without counting as a mistake.
- Each of a word's readings has a part of speech, and none is only part of another. A reading may leave out other
  features, even a verb's mood, but one with no degree is the positive.
- A diagram's parsing has to be listed for that very word.

### When two words are the same form
- Words are the same form if they differ only in capitals, punctuation at either end, a grave for an acute, a second
  accent from an enclitic, the kind of apostrophe, a breathing that's typed before its letter, an iota subscript
  that's written beside its vowel (ΤΩ͂Ι, Ἅιδης), or Unicode encoding.
- Brackets inside a word make another form, so `[ἐκ]βάλλον` isn't `ἐκβάλλον`. So does leaving out an accent or a
  breathing, even in capitals.
- A spelling that could be two words is the same form as each, though they stay apart. ΠΑ͂Σ’ is πᾶσ’, or πᾶς at the
  end of a quotation. ἩΜΈΡΑΙ is ἡμέραι or ἡμέρᾳ. An apostrophe before a vowel that has no breathing is either
  breathing, or a quotation mark.

### Questions and feedback
- A student may answer ahead of the questions, or repeat an answer. It's judged the same way.
- Every word has to be both placed and parsed. The student is then asked about the first word that some open diagram
  names, and that has neither `construction` nor `no_construction` accepted. The attempt is finished when there's
  none. Dictionary forms and glosses aren't asked for.
- Questions and feedback give a word's number if its passage has that form more than once.
- Adding, revising or removing a passage changes at once which forms are possible and which names are known, for
  attempts under way too, but changes no other verdict in another passage.
- No feedback names another passage, and none on a wrong name gives the right one away.
- `wrong_features` takes each of the answer's features by itself. It lists one if the word's parsing in the first open
  diagram has another of that category, or if such a word can't have it at all, unless an approved diagram gives the
  word that feature, even one that the student has ruled out. One that the parsing merely leaves out isn't listed, but
  a degree is, since a parsing with none is the positive.
- Those features come in the order of `GET /grammar`. If there are any, the feedback ends with them, as in "What
  doesn't fit here: passive, plural."
- A diagram that the student ruled out may still count in their favor. A wrong gender is `extra_detail` if that
  diagram leaves the gender open.

### Names of constructions
- Names are compared and shown in lower case, with single spaces, without invisible or control characters, and with '
  for any apostrophe. The `approved` diagrams keep the instructor's capitals and spacing, and the answer key has each
  name just as it was sent. A name with nothing visible in it is no name.
- Where older data has names that differ only by such characters, they're one name, and their counts are added. A
  student who had chosen between two of them keeps their own diagram.
- The choices are the names that any passage gives to a word of the same kind, once each and sorted. A word's kind, as
  its diagram parses it, is its mood, or else its case, or else its part of speech. Past 100, they're the open
  diagrams' names for the word, filled up to 100 with the first of the others.
- A choice may be sent back even if it's over 100 characters, as lower case and NFC can make it (İ grows). Any other
  name of that length gets 400.
- Once it's answered, a word's `construction` is the name that the first open diagram gives it, if any.

### Counts and the next sentence
- A word gives practice in the construction that its diagram names, or else in its relation. A name that's spelled
  like a relation shares its count. In answers and choices, a relation doesn't stand in for a name.
- A mistake counts against the construction of the word that it names, and of any main verb or subject that it
  overlooked, in each open diagram. An attempt counts each construction once, unless other passages have cleared it
  since. Its counts stay if it's abandoned or started again, or if its passage is revised.
- The answer that finishes an attempt takes one off the count of each name that the student's words show, and of each
  relation that stands in for a name in any of the diagrams, unless the attempt missed it. Answers after that are
  still judged, but count for nothing.
- That answer also takes back one for each name that the attempt missed and that only its ruled-out diagrams have. A
  relation that stands in for a name isn't taken back, and nor is a name that the passage no longer has, or one that
  shares its count with a relation in an open diagram.
- An attempt that an answer has finished stays finished, as does one that was finished before names were asked for.
  One that a revision leaves with nothing to ask shows as finished and changes no count, and is asked again if a later
  revision gives it a question.
- A count that no passage gives practice in is hidden, and shows again if its name comes back. It isn't carried over
  to another name.
- The next sentence is the one that was tried longest ago, with new ones first, among those that have a missed
  construction, or among all if none has. Ties go to the most missed, and then to the first added. The one that was
  started last is passed over, unless it's the only one.

### Revisions
Two diagrams are *twins* if they have the same heads, relations and parsings. Twins are *named alike* if they have the
same names too, and a diagram is *unchanged* if it also has the same translation.

- Each old diagram *lives on* by the first of these steps that applies to it. Only the last can give it a diagram that
  an earlier step gave to another. If none applies, the revision gets 409.
  1. **Stayed.** It's unchanged at its position, and lives on as that one alone.
  2. **Moved.** It lives on as every revised diagram in which it's unchanged.
  3. **Retranslated.** It lives on as every revised diagram that's named alike.
  4. **Renamed.** It lives on as the twin at its position.
  5. **Dropped.** It joins every revised diagram that's named alike.
- A revised diagram's *forebears* are the old ones that live on as it. One that has none was *added*.
- A renaming is *doubtful* if the diagram has a twin in the revised passage, and the revision also adds a twin of it,
  even a copy, or changes its translation. That gets 409. A diagram whose names turn up on a twin isn't renamed, so if
  twins' names are swapped, each student keeps the name that they chose.
- An accepted answer goes on fitting whatever its diagrams live on as, through any number of revisions, and isn't
  asked for again. New answers, even repeats, are judged by the new names.
- A diagram that a student has ruled out stays so, even if it's given the very name that they chose, unless their own
  diagram comes to live on as it. No new answer can tell apart twins that are named alike.
- An accepted name is taken as corrected along with its diagrams, so it fits an added diagram that names the word as
  one of them now does. After "objective genitive" is corrected to "genitive of object", it fits an added diagram with
  the second name, but not one with the first.
- A word's text and gloss may be corrected freely, and accepted answers then apply to the new word in that place.
