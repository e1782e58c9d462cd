# Greek Sentence Reading Guide

An HTTP service that takes a student from a Greek sentence's main verb outward, asking about word
forms, connections and constructions while keeping legitimate ambiguities open. An instructor supplies the passages,
each word's possible readings and the approved diagrams. The service follows whichever diagram the
student pursues, and chooses later sentences for the constructions that they missed.

## Running it
    stet build
    INSTRUCTOR_NAME=prof INSTRUCTOR_PASSWORD='a long password' tmp/main

That creates the instructor's account, listens on 127.0.0.1:8080 and saves in data/. `HOST`, `PORT`
and `DATA` change those, and `HOSTS` lists the server's public names. In another shell:

    field() { python3 -c "import json, sys; print(json.load(sys.stdin)['$1'])"; }
    url=127.0.0.1:8080
    prof=$(curl -s $url/login --json '{"name": "prof", "password": "a long password"}' | field token)
    curl -s $url/passages --oauth2-bearer $prof --json @examples/john-5-39.json

    ann=$(curl -s $url/join --json '{"name": "ann", "password": "another password"}' | field token)
    id=$(curl -s $url/next --oauth2-bearer $ann | field id)
    curl -s $url/passages/$id/attempt --oauth2-bearer $ann -X POST

    say() { curl -s $url/passages/$id/answers --oauth2-bearer $ann --json "$1" | field feedback; }
    say '{"type": "main_verb", "word": 0}'
    say '{"type": "form", "word": 0, "parsing": ["aorist"]}'       # impossible
    say '{"type": "form", "word": 0, "parsing": ["subjunctive"]}'  # possible, but not here
    say '{"type": "form", "word": 0, "parsing": ["imperative"]}'   # accepted
    say '{"type": "form", "word": 0, "parsing": ["indicative"]}'   # the other approved reading

**If the instructor's password is lost or has leaked, name a new instructor:** restart with a new
`INSTRUCTOR_NAME` and `INSTRUCTOR_PASSWORD`. That makes every earlier instructor an ordinary student for good,
even with the tokens that they already have. They keep their account and their own work, and the passages stay.
A start with no name, a name that was used before or a student's name changes nobody's rights or password, and
nor does one whose password is refused, so check that the new instructor can log in. If you replaced an
instructor under an older version, they kept their rights, so name a new one once more.

**Back up data/ before you upgrade** from a version that didn't ask for constructions, or that told names apart by
invisible characters and apostrophes. This one opens the old data, but the old one can't open it afterward.

## Routes
| Route | For | What it does |
|-|-|-|
| `POST /join`, `POST /login` | anyone | Takes `name` and `password`, and returns a bearer `token` |
| `POST /logout`, `DELETE /me` | members | Ends the session, or deletes the account and its work |
| `GET /grammar` | members | Lists the features and relations |
| `GET /passages` | members | Lists the sentences. It takes `limit`, and a page's `next` as `from` |
| `GET /next` | members | Chooses a sentence, and names the missed constructions that it `practices` |
| `POST /passages/:id/attempt` | members | Starts a passage, or starts it again |
| `GET /passages/:id/attempt` | members | Shows their `words` so far and the `question`, or once `finished`, all `approved` diagrams |
| `POST /passages/:id/answers` | members | Returns a `verdict`, `feedback` and the `attempt`, and for a wrong form, `wrong_features` |
| `GET /progress` | members | Lists their `missed` constructions that some passage has, and the `latest` passage that they started |
| `POST /passages` | instructor | Adds a passage, or says with 422 what's wrong with it |
| `GET`, `PUT`, `DELETE /passages/:id` | instructor | Shows, revises or removes one |
| `GET /healthz` | anyone | Says that the server is up |

**A passage** looks like [the example](examples/john-5-39.json). Words are numbered from 0. A diagram has
one node for each word, in order, with its `relation`, the `head` that it depends on, and its `parsing` if
the word has several readings. A node may name a `construction`, such as "genitive absolute". The limits
are 256 words, 32 readings a word, 64 diagrams, 8 MiB of JSON and 10,000 passages. List every reading that
a form could have in any sentence, since one that no passage lists is called impossible. A word can't be
listed as both positive and comparative in readings that are otherwise alike, as πρότερον might be: that
passage gets 422.

**Words are matched** whatever their capitals, their kind of apostrophe, or whether a breathing is typed before its
capital. Brackets inside a word make another form, so `[ἐκ]βάλλον` isn't `ἐκβάλλον`. So does leaving out an accent
or a breathing, even in capitals.

**A revision** may correct, add and drop names, and add or reorder diagrams, while students work. It gets 409
`diagram_withdrawn` if it loses a diagram, or both moves and renames one. *Twins* are diagrams with the same heads,
relations and parsings. A revision also gets 409 if it renames a diagram as it adds a twin of it, or renames a twin
as it changes its translation. Make those changes in two revisions. Twins with no distinct translations are renamed
by position, so moving and renaming them at once isn't noticed, and gives a student whichever is now in their
diagram's place. NOTES.md has the exact rule.

**A mistake** counts against each reading that's still open. Finishing takes back what the attempt added for names
that only the other readings have. An abandoned attempt's counts stay, even for those names.

| A question's `type` | Asks for | Answer with |
|-|-|-|
| `main_verb` | The main verb | `{"type": "main_verb", "word": 0}` |
| `form` | All or part of `word`'s parsing | `{"type": "form", "word": 2, "parsing": ["noun", "plural"]}` |
| `subject` | The subject of `word` | A connection, or `{"type": "implied_subject"}` |
| `dependent` | A word that depends on `word` | `{"type": "connection", "word": 1, "head": 2, "relation": "article"}` |
| `head` | What `word` depends on | A connection |
| `construction` | Which of the `choices` names `word`'s construction, if any | `{"type": "construction", "word": 3, "name": "objective genitive"}` or `{"type": "no_construction", "word": 3}` |

A name has 1 to 100 characters, and its capitals, spacing, invisible characters and kind of apostrophe don't
matter. Once a word's construction is answered, the attempt shows it as that word's `construction`.

| Verdict | Meaning | A mistake? |
|-|-|-|
| `accepted` | It fits an approved diagram, together with the earlier answers | no |
| `other_reading` | It fits an approved diagram that earlier answers ruled out | no |
| `extra_detail` | It may be true of an approved diagram, but has a feature that the instructor left out, such as a pronoun's person. Or it's a known name, for a word that an open diagram leaves unnamed | no |
| `unknown_construction` | No passage gives any word that name | no |
| `possible_form` | The word can have that form, but doesn't here | yes |
| `impossible_form` | No reading that's listed for that word, in any passage in the library, could have that form | yes |
| `wrong_relation` | The head is right in some diagram, but the relation isn't | yes |
| `wrong_connection` | No diagram has that main verb, head or implied subject | yes |
| `wrong_construction` | No diagram has that name for the word, or that lack of one, and no verdict above applies | yes |

**A wrong form** (`possible_form` or `impossible_form`) also gets `wrong_features`, such as `["passive", "plural"]`.
Those are the answer's features that don't fit the word's parsing in the first open diagram, in the order of
`GET /grammar`, and the feedback ends "What doesn't fit here: passive, plural." A feature that the instructor merely
left out isn't listed, and nor is one that another approved diagram gives the word. So the list may be empty,
and then no sentence is added.

## What's proved, and what isn't
The numbers are those of the rules in NOTES.md. The proofs cover every passage and every series of
answers, in calls that don't panic, and they trust signing in and the store. Several rules rest on these
jobs, which are only tested:
- Reading and writing JSON, and passing each request's caller and inputs on to the proved code.
- Telling which spellings are the same form, or the same construction name. That includes all of rule 15.
- Upgrading older data, though it's proved that each row can be upgraded.
- Saving a student's new counts, and the fact that an attempt is finished for good. What 2, 5, 7, 11 and 13 say of
  those is proved of how they're worked out. Accepted answers are proved to be saved, and so is that a
  construction was missed.

1. **Answers.** A saved passage has just the readings and diagrams that its instructor sent. Once a
   student has started it, any answer about its words is judged, unless it gives a name that's blank or too
   long. An answer is accepted exactly when it's true of an approved diagram, together with their earlier
   accepted answers. That a good passage isn't refused is only tested. That an accepted name is stored so
   as to fit just the same diagrams is checked on every call.
2. **Feedback.** What an approved diagram says is never judged a mistake, and never adds to a student's
   missed constructions. Each verdict is given just when the table above says, and feedback opens with the
   words for that verdict. So it calls a reading valid exactly when a diagram has it, and never calls a
   reading, or part of one, impossible if this passage lists it for that form. Finding the readings that other
   passages list is only tested, and so is the rest of the wording.
   - Which features a word could have, beyond those that its instructor gave, is proved against a table of Greek
     paradigms (src/proofs/grammar.stet). For a reading that fits none of them, such as an adverb with a case,
     it's only proved that its own features are allowed, and that none which contradicts them is.
3. **Questions.** Whichever open diagram a student follows, the next question has a reply that's accepted
   and says something new, so the questions come to an end. They ask for the main verb, its form and its
   subject, in that order. Then they work outward from the words already placed, and have each word parsed
   once it's placed. Last, they ask for each construction that an open diagram names, from the first word on.
   Which word comes next on the way outward is only tested, as are the prompts and the categories that they
   ask for.
4. **Diagrams.** A finished diagram shows each word exactly once, with the parsing, head and relation of
   an approved one. Every approved diagram is a tree, which is checked when it's sent and when it's loaded.
5. **Practice.** A mistake in an unfinished attempt counts against each construction that it misread, and
   there's at least one. The counts rise and fall as NOTES.md says. If there's another sentence, the next one
   isn't the one that was started last, and it has a missed construction if any of the others does. Progress lists
   just the missed constructions that some passage has, each with its count. The order of that list, and the
   order among sentences that are as useful, are only tested.
6. **Access.** Only an instructor can change a passage. Only a student can change their own work, except that
   removing a passage deletes its attempts. A student's work is only read for that student, and no reply or
   refusal about an attempt, an answer, progress or the next sentence depends on anyone else's work. Timing
   isn't covered. It's only tested that students can't fetch an answer key, that the library's routes show
   nothing of anyone's work, and that a new instructor ends the earlier ones' rights.
7. **Keeping answers.** No route drops an accepted answer, unless its student starts the passage again,
   all of their work is deleted or the passage is removed. A revision keeps the heads, relations and parsings of
   every approved diagram, and every attempt always fits one. Once an answer has finished an attempt, no later
   answer or revision gives it another question. For an attempt from an older version, that's only tested. So is
   that answers survive crashes, disk faults and races.
8. **Keeping counts.** No change to the library changes anyone's saved progress.
9. **Names.** A name that an approved diagram gives a word is never a mistake for that word, and each open
   diagram's name is among the choices. Which other names are offered, their order and the limit of 100 are
   only tested, as is that feedback doesn't give a name away.
10. **Corrections.** A revision is refused exactly when it loses a diagram, or renames one that has a twin while adding
    a twin or changing its translation, by the rule in NOTES.md. Each diagram that it keeps fits just the
    accepted answers that it did before, or if several became one, those that any of them did. Names come before
    translations, so swapping two diagrams' names can change which translation is a student's. It's only tested
    that the rule leaves a student with the diagram that the instructor meant, that a revision which just corrects
    names goes through, and which accepted names fit a diagram that a revision adds.
11. **Clearing names.** A construction's count only falls if the student answered for a word that an open diagram
    gives that name, if it's the relation of an unnamed word in one of the passage's diagrams, or if this attempt
    missed it and only ruled-out diagrams have it.
12. **Wrong features.** A reply has `wrong_features` exactly when its verdict is `possible_form` or
    `impossible_form`. It lists just the features that the student sent, that the word couldn't have in the first
    open diagram (by the paradigms in 2), and that no approved diagram gives the word. Their order, and that the
    feedback's last sentence names just those, are only tested.
13. **Other readings' names.** An attempt's answers add at most one to a count, unless other passages clear it meanwhile.
    The answer that finishes it takes one back for each name that it missed and that only ruled-out diagrams have. An
    attempt that a revision leaves with nothing to ask takes nothing back.
14. **Unchanged diagrams.** A revision that leaves every diagram as it was, and in its place, goes through, and each
    student has the same diagrams open after it. That moving diagrams opens or closes none is only tested, and needs
    twins to differ in a name or a translation.

The store also checks the rules about changes in 6 to 8 before it saves each one. The limit of 10,000
passages is only checked there. test/largest.py runs the built server at the limits on words, readings,
diagrams and passages. Judging a wrong form takes about a microsecond for each different reading that the
library lists for that word, however many passages list it. The choices take at most 100 steps through an
index, however large the library is. test/upgrade.py runs the server on data from before names were asked for,
and on data with names that look alike.
