# Notes

## Open questions about the spec
- **Should twins that have the same names stay apart when one is translated anew?** They do if the others are
  unchanged. But if two unnamed twins both get new translations in one revision, each lives on as both, and a
  student who had ruled one out has it again. If one gets a new translation as the other gets a name, both live on
  as the first. The ticket only keeps apart diagrams that are unchanged, so these follow the earlier rule.

## What must always hold
1. My answer is accepted exactly when it fits an approved diagram together with my earlier accepted
   answers.
2. I'm never told that a reading is wrong if my instructor listed it as valid. A reading that's listed
   for a form, in any passage, is never called impossible, and an answer from an approved diagram is never
   a mistake. A feature that an approved diagram gives a word is never pointed out as not fitting it.
3. I can always finish. Whichever approved reading I'm following, the next question has an answer in it.
4. My finished diagram has every word exactly once, and is one that my instructor approved.
5. If another sentence practices a construction that I've missed, my next sentence does.
6. Only the instructor can change a passage, and only I can see or change my work. Once a new instructor
   is created, no earlier one can change a passage or fetch its answer key.
7. An answer that was accepted stays accepted, even if the server crashes or the passage is revised.
8. Changing the library never changes my counts, though it may hide one.
9. A name that an approved diagram gives a word is never a mistake for that word, and each open diagram's
   name is among my choices.
10. Correcting a name never costs me an accepted answer, or moves me to another reading.
11. Finishing clears a named construction only if my own diagram shows it, apart from taking back what that
    attempt added for another reading.
12. Only features that I gave are pointed out, so the right one is never given away.
13. An attempt that I finish leaves me no new need for a name that only another reading has.
14. A revision that changes no diagram never changes which diagrams are open to me.
15. A reading that's listed for a form is never called impossible because of how its capitals, apostrophe or
    breathing were typed.

## Other rules that a user would notice
- Whoever runs the server names the instructor, anyone may sign up as a student, and all students share
  one library of passages. A name that was given at a start counts as used, even if it was a student's, so
  it can't become the instructor's once that account is deleted.
- An upgrade retires no instructor. Data that has several keeps them all until the server is started with one
  more new name.
- A diagram has exactly one main verb. The instructor supplies an implied one as a word, such as `[ἐστιν]`,
  and hangs a second on the first as its `coordinate`.
- An answer that fits an approved diagram, but not the student's earlier answers, is `other_reading`. It
  isn't accepted, but it's called valid, and is no mistake.
- A student may answer ahead of the questions, or repeat an answer. It's judged the same way.
- A form is a set of features, with at most one of each category. A form that's middle or passive has two
  readings, and an answer that gives both voices is refused without counting as a mistake.
- Each of a word's readings has a part of speech, and none is only part of another. Dictionary forms and
  glosses aren't asked for.
- A reading that's listed for a form is possible wherever the library has that form. Adding, revising or
  removing a passage changes that at once, for attempts under way too, but changes no other verdict in
  another passage. No feedback names another passage.
- Words are the same form if they differ only in capitals, punctuation at either end, a grave for an acute,
  a second accent from an enclitic, the kind of apostrophe, a breathing that's typed before its letter, an iota
  subscript that's written beside its vowel (ΤΩ͂Ι, Ἅιδης), or Unicode encoding. A diagram's parsing has to be
  listed for that very word.
- A spelling that could be two words is the same form as each, though they stay apart. ΠΑ͂Σ’ is πᾶσ’, or πᾶς at the
  end of a quotation. ἩΜΈΡΑΙ is ἡμέραι or ἡμέρᾳ. An apostrophe before a vowel that has no breathing is either
  breathing, or a quotation mark.
- Questions and feedback give a word's number if its passage has that form more than once.
- A reading may leave out features, even a verb's mood, but one with no degree is the positive. So a word
  that's listed as both positive and comparative, in readings that are otherwise alike, is refused.
- `wrong_features` takes each of the answer's features by itself. It lists one if the word's parsing in the first
  open diagram has another of that category, or if such a word can't have it at all, unless an approved diagram
  gives the word that feature, even one that the student has ruled out. One that the parsing merely leaves out
  isn't listed, but a degree is, since a parsing with none is the positive.
- Every word has to be both placed and parsed. The student is then asked about the first word that some open
  diagram names, and that has neither `construction` nor `no_construction` accepted. The attempt is finished
  when there's none.
- The choices are the names that any passage gives to a word of the same kind, once each and sorted. A word's
  kind, as its diagram parses it, is its mood, or else its case, or else its part of speech. Past 100, they're
  the open diagrams' names for the word, filled up to 100 with the first of the others.
- A choice may be sent back even if it's over 100 characters, as lower case and NFC can make it (İ grows). Any
  other name of that length gets 400.
- A name that fits no diagram is no mistake if no passage gives it to any word, or if an open diagram names
  none for that word. Feedback on a wrong one doesn't give the answer away.
- Once it's answered, a word shows the construction that the first open diagram names, if any.
- No answer tells apart diagrams that differ only in their translations. One that the student had ruled out before
  a revision made them alike stays ruled out, unless a later revision has their own diagram live on as it.
- Names are compared and shown in lower case, with single spaces, without invisible or control characters, and with
  ' for any apostrophe. The `approved` diagrams keep the instructor's capitals and spacing, and the answer key has
  each name just as it was sent. A name with nothing visible in it is no name.
- Saved names that differ only by such characters are one name, and their counts are added. A student who had chosen
  between two of them keeps their own diagram.
- In progress and practice, a word that has no name counts under its relation. In answers and choices, a relation
  doesn't stand in for a name.
- A mistake counts against the construction of the word that it names, and of any main verb or subject that
  it overlooked, in each open diagram. An attempt counts each construction once, unless other passages
  have cleared it since.
- The answer that finishes an attempt takes one off the count of each name that the student's words show, and
  of each relation that stands in for a name in any of the diagrams, unless the attempt missed it. A name
  that's spelled like a relation shares its count. Answers after that are still judged, but count for nothing.
- That answer also takes one off each name that the attempt missed and that only its ruled-out diagrams have.
  A relation that stands in for a name isn't taken back, and nor is a name that the passage no longer has, or one
  that shares its count with a relation in an open diagram.
- An attempt that an answer has finished stays finished, as does one that was finished before names were asked
  for. One that a revision leaves with nothing to ask shows as finished and clears nothing, and is asked again
  if a later revision gives it a question.
- A missed construction is listed only while some passage has it. Its count is kept, and shows again if the
  name comes back. It isn't carried over to another name.
- A reading that the student didn't follow may count in their favor. Its relations are cleared, and a wrong
  gender is `extra_detail` if a diagram that they ruled out leaves the gender open.
- The next sentence is the one that was tried longest ago, with new ones first, among those that have a
  missed construction, or among all if none has. Ties go to the most missed, and then to the first added.
  The one that was started last is passed over, unless it's the only one.
- Starting a passage again replaces the earlier attempt, but not the mistakes that were counted.
- A revision applies at once to attempts that are under way, but doesn't take back mistakes that were
  counted. To withdraw or correct a diagram, even by adding a gender, the instructor removes the passage,
  which deletes its attempts. A word's text may be corrected freely, and accepted answers then apply to
  the new word in that place.
- In a revision, an old diagram lives on by the first of these that applies, always with the same heads, relations
  and parsings. Only the last gives it a diagram that an earlier one has given to another. If none applies, the
  revision gets 409.
  1. As itself alone, if it's unchanged at its position, translation included.
  2. As every revised one with the same names and translation.
  3. As every revised one with the same names.
  4. As the one at its position. It's then *renamed*.
  5. It's been dropped, and lives on as every revised one with the same names.
- Twins are diagrams with the same heads, relations and parsings. If a renamed diagram has a twin in the revised
  passage, the revision gets 409 when it also adds a twin of it, even a copy, or changes its translation. A diagram
  whose names turn up on a twin has moved, and isn't renamed. So if twins' names are swapped, each student keeps
  the name that they chose.
- An accepted answer goes on fitting whatever its diagrams live on as, through any number of revisions, and
  isn't asked for again. New answers, even repeats, are judged by the new names.
- A corrected name never reopens a diagram that the student had ruled out, even if that diagram now has the very
  name that they gave. They can start again.
- An accepted name is taken as corrected along with its diagrams, so it fits a diagram that a revision adds if that
  names the word as one of them now does. After "objective genitive" is corrected to "genitive of object", it fits
  a new diagram with the second name, but not one with the first.
- The instructor can't see students' work. There's no password reset.
