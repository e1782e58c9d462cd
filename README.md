# Greek Sentence Reading Guide

This HTTP service helps students of Greek see how a sentence fits together. An instructor supplies passages, each
word's possible readings, and one or more approved diagrams of which word depends on which. The service leads a student
from the main verb outward, asking about forms, connections and constructions. Where a sentence is ambiguous, it
follows whichever approved diagram the student pursues. It then chooses later sentences for what they missed.

## Trying it
Build the server, and start it with a name and a password for the instructor.

    stet build
    INSTRUCTOR_NAME=prof INSTRUCTOR_PASSWORD='a long password' tmp/main

In another shell, the instructor adds two passages.

    field() { python3 -c "import json, sys; print(json.load(sys.stdin)['$1'])"; }
    url=127.0.0.1:8080
    prof=$(curl -s $url/login --json '{"name": "prof", "password": "a long password"}' | field token)
    curl -s $url/passages --oauth2-bearer $prof --json @examples/john-5-39.json | field text
    curl -s $url/passages --oauth2-bearer $prof --json @examples/mark-1-15.json | field text

Anyone may join as a student, and all students share one library. Ann joins, and starts the sentence that's chosen for
her, ἐραυνᾶτε τὰς γραφάς. Its verb may be a statement or a command.

    ann=$(curl -s $url/join --json '{"name": "ann", "password": "another password"}' | field token)
    id=$(curl -s $url/next --oauth2-bearer $ann | field id)
    curl -s $url/passages/$id/attempt --oauth2-bearer $ann -X POST | field question

She makes two mistakes, and then reads it as a command. Each reply has her next question as well as the feedback.

    say() { curl -s $url/passages/$id/answers --oauth2-bearer $ann --json "$1" | field feedback; }
    say '{"type": "main_verb", "word": 0}'
    say '{"type": "form", "word": 0, "parsing": ["aorist"]}'       # impossible
    say '{"type": "form", "word": 0, "parsing": ["subjunctive"]}'  # possible, but not here
    say '{"type": "form", "word": 0, "parsing": ["imperative"]}'   # accepted
    say '{"type": "form", "word": 0, "parsing": ["indicative"]}'   # the other approved reading
    say '{"type": "form", "word": 0, "parsing": ["verb", "present", "active", "second_person", "plural"]}'
    say '{"type": "implied_subject"}'
    say '{"type": "connection", "word": 2, "head": 0, "relation": "direct_object"}'
    say '{"type": "form", "word": 2, "parsing": ["noun", "accusative", "plural", "feminine"]}'
    say '{"type": "connection", "word": 1, "head": 2, "relation": "article"}'
    say '{"type": "form", "word": 1, "parsing": ["article", "accusative", "plural", "feminine"]}'
    say '{"type": "construction", "word": 0, "name": "command"}'

The sentence is finished, and the next one gives her practice in something that she missed.

    curl -s $url/passages/$id/attempt --oauth2-bearer $ann | field finished  # True
    curl -s $url/next --oauth2-bearer $ann  # Mark 1:15, which practices "main verb"

## Running a server
The server listens on 127.0.0.1:8080 and saves in data/. `HOST`, `PORT` and `DATA` change those, and `HOSTS` lists its
public names.

**If the instructor's password is lost or has leaked,** restart with a new `INSTRUCTOR_NAME` and `INSTRUCTOR_PASSWORD`.
Every earlier instructor becomes an ordinary student for good, even with the tokens that they have. They keep their
account and their own work, and the passages stay. Check that the new instructor can log in, because nobody's rights or
password change if the name is missing, was used before or is a student's, or if the password is refused.

**Back up data/ before you upgrade** from a version that didn't ask for constructions, or that told names apart by
invisible characters and apostrophes. This version opens the old data, but the old one can't open it afterward. If you
replaced an instructor under an older version, they kept their rights, so name a new one once more.

## Routes
| Route | For | What it does |
|-|-|-|
| `POST /join`, `POST /login` | anyone | Takes `name` and `password`, and returns a bearer `token` |
| `POST /logout`, `DELETE /me` | members | Ends the session, or deletes the account and its work |
| `GET /grammar` | members | Lists the features and relations |
| `GET /passages` | members | Lists the sentences. It takes a `limit` of 1 to 200, and a page's `next` as `from` |
| `GET /next` | members | Chooses a sentence, and names the missed constructions that it `practices` |
| `POST /passages/:id/attempt` | members | Starts a passage, or replaces their attempt with a new one |
| `GET /passages/:id/attempt` | members | Shows their `words` so far and the `question`, or once `finished`, all `approved` diagrams |
| `POST /passages/:id/answers` | members | Returns a `verdict`, `feedback` and the `attempt` |
| `GET /progress` | members | Lists their `missed` constructions that some passage has, and the `latest` passage that they started |
| `POST /passages` | instructor | Adds a passage, or says with 422 what's wrong with it |
| `GET`, `PUT`, `DELETE /passages/:id` | instructor | Shows, revises or removes one. Removing it deletes its attempts |
| `GET /healthz` | anyone | Says that the server is up |

## Questions and verdicts
Words are numbered from 0. A diagram is *open* while it fits all of the student's accepted answers.

| A question's `type` | Asks for | Answer with |
|-|-|-|
| `main_verb` | The main verb | `{"type": "main_verb", "word": 0}` |
| `form` | All or part of `word`'s parsing | `{"type": "form", "word": 2, "parsing": ["noun", "plural"]}` |
| `subject` | The subject of `word` | A connection, or `{"type": "implied_subject"}` |
| `dependent` | A word that depends on `word` | `{"type": "connection", "word": 1, "head": 2, "relation": "article"}` |
| `head` | What `word` depends on | A connection |
| `construction` | Which of the `choices` names `word`'s construction, if any | `{"type": "construction", "word": 3, "name": "objective genitive"}` or `{"type": "no_construction", "word": 3}` |

| Verdict | Meaning | A mistake? |
|-|-|-|
| `accepted` | It fits an approved diagram, together with the earlier answers | no |
| `other_reading` | It fits an approved diagram that earlier answers ruled out | no |
| `extra_detail` | It may be true of an approved diagram, but has a feature that the instructor left out, such as a pronoun's person. Or it's a known name, for a word that an open diagram leaves unnamed | no |
| `unknown_construction` | No passage gives any word that name | no |
| `possible_form` | The word can have that form, but doesn't here | yes |
| `impossible_form` | No reading that's listed for that word, in any passage in the library, could have that form | yes |
| `wrong_relation` | The head is right in some diagram, but the relation isn't | yes |
| `wrong_connection` | No diagram has that main verb, head or implied subject | yes |
| `wrong_construction` | No diagram has that name for the word, or that lack of one, and no verdict above applies | yes |

A `possible_form` or an `impossible_form` comes with `wrong_features`, a list of the answer's features that don't fit,
which may be empty. A mistake adds to the student's count for each construction that it misread, and finishing a later
attempt without missing it takes one off.

## Writing and revising passages
A passage looks like [the example](examples/john-5-39.json). A diagram has one node for each word, in order, with its
`relation`, the `head` that it depends on, and its `parsing` if the word has several readings. A node may also name a
`construction`, such as "genitive absolute". List every reading that a form could have in any sentence, since one that
no passage lists is called impossible.

The instructor may correct, add and drop names, change translations, and add or reorder diagrams while students work.
A revision applies at once. It gets 409 `diagram_withdrawn` if it loses or alters a diagram's heads, relations or
parsings, even by adding a gender. To do that, remove the passage and add it anew.

## Limits
- The library holds 10,000 passages. Each may have 256 words, 32 readings for a word, 64 diagrams and 8 MiB of JSON. A
  construction's name has 1 to 100 characters.
- A word can't be listed as both positive and comparative in readings that are otherwise alike, as πρότερον might be.
- *Twins* are diagrams with the same heads, relations and parsings. A revision gets 409 if it both moves and renames a
  diagram, renames one as it adds a twin of it, or renames a twin as it changes its translation. Use two revisions.
- Where twins have the same names, or none, change one of them in each revision, or their students may get the other's
  reading. That can also happen if twins with the same translation are moved and renamed at once, which isn't noticed.

## What's proved, and what's only tested
`stet prove` checks the proofs, and `stet test --scripts` runs the tests. The numbers below are those of the rules in
[NOTES.md](NOTES.md), which also has the finer points of the behavior. The proofs cover every passage and every series
of answers, in calls that don't panic, and they trust signing in and the store. They rest on these jobs, which are only
tested:
- Reading and writing JSON, and passing each request's caller and inputs on to the proved code.
- Telling which spellings are the same form, or the same name.
- Upgrading older data, and keeping its finished attempts finished. It's proved that each row can be upgraded.
- Saving a student's exact counts, and saving that an attempt is finished. How they're worked out is proved, as is
  that accepted answers and missed constructions are saved.

Each item says first what's proved.
1. **Answers.** A passage has just the readings and diagrams that were sent. Any well-formed answer to a started passage
   is judged, and it's accepted exactly when it's true of an open diagram. It's only tested that a good passage isn't
   refused.
2. **Valid readings.** Each verdict is given just when the table says, and feedback opens with that verdict's words.
   What an approved diagram says is never a mistake, a reading that this passage lists for a form is never called
   impossible, and each open diagram's name is among the choices. Finding the readings that other passages list is only
   tested, as are the other choices and the rest of the wording.
3. **Questions.** In every open diagram, the next question has a reply that's accepted and new, so the questions end.
   They ask for the main verb, its form and its subject, then work outward, and ask for names last. The prompts, and
   which word comes next on the way outward, are only tested.
4. **Diagrams.** Every approved diagram is a tree. A finished one shows each word once, with the parsing, head and
   relation of an approved one.
5. **Practice.** A mistake in an unfinished attempt counts against each construction that it misread, and progress lists
   just the missed ones that some passage has. If there's another sentence, the next isn't the one that was started
   last, and it has a missed construction if any other does. The order of that list, and among sentences that are as
   useful, is only tested.
6. **Access.** Only an instructor can change a passage, and only a student can change their work, unless its passage is
   removed. No reply about an attempt, an answer, progress or the next sentence depends on anyone else's work, though
   its timing may. It's only tested that students can't fetch an answer key, that the library's routes show nobody's
   work, and that a new instructor ends the earlier ones' rights.
7. **Keeping answers.** No route drops an accepted answer, short of starting again or deleting the student's work or the
   passage. A revision is refused exactly when NOTES.md says. Each diagram that it keeps fits just the accepted answers
   that its earlier versions did, and saving the diagrams as they were opens or closes none. An attempt that an answer
   finished gets no more questions. It's only tested that a student is left with the diagram that the instructor meant,
   which accepted names fit an added diagram, and that answers survive crashes, disk faults and races.
8. **Keeping counts.** No change to the library changes anyone's saved progress.
9. **Finishing.** Counts fall just as NOTES.md says, and the answer that finishes an attempt leaves no new need for a
   name that only ruled-out diagrams have.
10. **Hints.** `wrong_features` lists just the features that the student sent, that the word couldn't have in the first
    open diagram, and that no approved diagram gives it. Their order, and how feedback names them, are only tested.

Which features a word could have, beyond those that its instructor gave, is proved against a table of Greek paradigms.
For a reading that fits none of them, such as an adverb with a case, it's only proved that its own features are allowed,
and that none which contradicts them is. Two things aren't proved, but are checked on every call: the limit of 10,000
passages, and that an accepted name can be stored so as to fit just the same diagrams. The scripts in test/ run the
built server at its limits, and on data that older versions saved.
