# Notes

## Open questions about the spec
- **Who is an instructor?** The spec doesn't say. Whoever runs the server names the instructor in its
  settings, anyone may sign up as a student, and all students share one library of passages.
- **What about a sentence with no verb, or with two main verbs?** A diagram has exactly one main verb.
  The instructor supplies an implied one as a word, such as `[ἐστιν]`, and hangs a second on the first
  as its `coordinate`.
- **Is an answer right if it fits an approved diagram, but not the student's earlier answers?** It isn't
  accepted, but it's called valid, and it doesn't count as a mistake.

## What must always hold
1. My answer is accepted exactly when it fits an approved diagram together with my earlier accepted
   answers.
2. I'm never told that a reading is wrong if my instructor listed it as valid. A listed form is never
   called impossible, and an answer from an approved diagram is never a mistake.
3. I can always finish. Whichever approved reading I'm following, the next question has an answer in it.
4. My finished diagram has every word exactly once, and is one that my instructor approved.
5. If another sentence practices a construction that I've missed, my next sentence does.
6. Only the instructor can change a passage, and only I can see or change my work.
7. An answer that was accepted stays accepted, even if the server crashes or the passage is revised.
