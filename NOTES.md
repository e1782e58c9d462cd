# Notes

## Open questions about the spec
- **Should an upgrade retire instructors who were replaced under an older version?** It doesn't, since a
  start with no name or a used one changes nobody's rights. Data that already has several instructors
  keeps them all until the server is started with one more new name, which retires them all.

## What must always hold
1. My answer is accepted exactly when it fits an approved diagram together with my earlier accepted
   answers.
2. I'm never told that a reading is wrong if my instructor listed it as valid. A reading that's listed
   for a form, in any passage, is never called impossible, and an answer from an approved diagram is never
   a mistake.
3. I can always finish. Whichever approved reading I'm following, the next question has an answer in it.
4. My finished diagram has every word exactly once, and is one that my instructor approved.
5. If another sentence practices a construction that I've missed, my next sentence does.
6. Only the instructor can change a passage, and only I can see or change my work. Once a new instructor
   is created, no earlier one can change a passage or fetch its answer key.
7. An answer that was accepted stays accepted, even if the server crashes or the passage is revised.
8. Changing the library never changes my counts, though it may hide one.

## Other rules that a user would notice
- Whoever runs the server names the instructor, anyone may sign up as a student, and all students share
  one library of passages. A name that was given at a start counts as used, even if it was a student's, so
  it can't become the instructor's once that account is deleted.
- A diagram has exactly one main verb. The instructor supplies an implied one as a word, such as `[ἐστιν]`,
  and hangs a second on the first as its `coordinate`.
- An answer that fits an approved diagram, but not the student's earlier answers, is `other_reading`. It
  isn't accepted, but it's called valid, and is no mistake.
- A student may answer ahead of the questions, or repeat an answer. It's judged the same way.
- A form is a set of features, with at most one of each category. A form that's middle or passive has two
  readings, and an answer that gives both voices is refused without counting as a mistake.
- Each of a word's readings has a part of speech, and none is only part of another. Dictionary forms and
  glosses aren't asked for.
- A reading that's listed for a form is possible wherever the library has that form. Adding, revising or
  removing a passage changes that at once, for attempts under way too, but changes no other verdict in
  another passage. No feedback names another passage.
- Words are the same form if they differ only in capitals, punctuation at either end, a grave for an acute,
  a second accent from an enclitic, or Unicode encoding. A diagram's parsing has to be listed for that very
  word.
- Questions and feedback give a word's number if its passage has that form more than once.
- A reading may leave out features, even a verb's mood, but one with no degree is the positive. So a word
  that's listed as both positive and comparative, in readings that are otherwise alike, is refused.
- Every word has to be both placed and parsed before a diagram is finished.
- Diagrams that differ only in their translations or constructions stay open together to the end.
- A word's construction is the one that its node names, ignoring capitals and spacing, or else its relation.
- A mistake counts against the construction of the word that it names, and of any main verb or subject that
  it overlooked, in each open diagram. An attempt counts each construction once, unless other passages
  have cleared it since.
- Finishing a passage takes one off the count of each of its constructions, in any of its diagrams, that
  the attempt didn't miss. Answers after that are still judged, but count for nothing.
- A missed construction is listed only while some passage has it. Its count is kept, and shows again if the
  name comes back. It isn't carried over to another name.
- A reading that the student didn't follow may count in their favor. Finishing John 5:39 as a statement
  clears a missed "command", and a wrong gender is `extra_detail` if a diagram that they ruled out leaves
  the gender open.
- The next sentence is the one that was tried longest ago, with new ones first, among those that have a
  missed construction, or among all if none has. Ties go to the most missed, and then to the first added.
  The one that was started last is passed over, unless it's the only one.
- Starting a passage again replaces the earlier attempt, but not the mistakes that were counted.
- A revision applies at once to attempts that are under way, but doesn't take back mistakes that were
  counted. To withdraw or correct a diagram, even by adding a gender, the instructor removes the passage,
  which deletes its attempts. A word's text may be corrected freely, and accepted answers then apply to
  the new word in that place.
- The instructor can't see students' work. There's no password reset.
