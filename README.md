# Greek Sentence Reading Guide

An HTTP service that takes a student from a Greek sentence's main verb outward, asking about word
forms and connections while keeping legitimate ambiguities open. An instructor supplies the passages,
each word's possible readings and the approved diagrams. The service follows whichever diagram the
student pursues, and chooses later sentences for the constructions that they missed.

## Running it
    stet build
    INSTRUCTOR_NAME=prof INSTRUCTOR_PASSWORD='a long password' tmp/main

That creates the instructor's account, listens on 127.0.0.1:8080 and saves in data/. `HOST`, `PORT`
and `DATA` change those, and `HOSTS` lists the server's public names. In another shell:

    field() { python3 -c "import json, sys; print(json.load(sys.stdin)['$1'])"; }
    url=127.0.0.1:8080
    prof=$(curl -s $url/login --json '{"name": "prof", "password": "a long password"}' | field token)
    curl -s $url/passages --oauth2-bearer $prof --json @examples/john-5-39.json

    ann=$(curl -s $url/join --json '{"name": "ann", "password": "another password"}' | field token)
    id=$(curl -s $url/next --oauth2-bearer $ann | field id)
    curl -s $url/passages/$id/attempt --oauth2-bearer $ann -X POST

    say() { curl -s $url/passages/$id/answers --oauth2-bearer $ann --json "$1" | field feedback; }
    say '{"type": "main_verb", "word": 0}'
    say '{"type": "form", "word": 0, "parsing": ["aorist"]}'       # impossible
    say '{"type": "form", "word": 0, "parsing": ["subjunctive"]}'  # possible, but not here
    say '{"type": "form", "word": 0, "parsing": ["imperative"]}'   # accepted
    say '{"type": "form", "word": 0, "parsing": ["indicative"]}'   # the other approved reading

## Routes
| Route | For | What it does |
|-|-|-|
| `POST /join`, `POST /login` | anyone | Takes `name` and `password`, and returns a bearer `token` |
| `POST /logout`, `DELETE /me` | members | Ends the session, or deletes the account and its work |
| `GET /grammar` | members | Lists the features and relations |
| `GET /passages` | members | Lists the sentences. It takes `limit`, and a page's `next` as `from` |
| `GET /next` | members | Chooses a sentence, and names the missed constructions that it `practices` |
| `POST /passages/:id/attempt` | members | Starts a passage, or starts it again |
| `GET /passages/:id/attempt` | members | Shows their `words` so far and the `question`, or once `finished`, all `approved` diagrams |
| `POST /passages/:id/answers` | members | Returns a `verdict`, `feedback` and the `attempt` |
| `GET /progress` | members | Lists their `missed` constructions, and the `latest` passage that they started |
| `POST /passages` | instructor | Adds a passage, or says with 422 what's wrong with it |
| `GET`, `PUT`, `DELETE /passages/:id` | instructor | Shows, revises or removes one |
| `GET /healthz` | anyone | Says that the server is up |

**A passage** looks like [the example](examples/john-5-39.json). Words are numbered from 0. A diagram has
one node for each word, in order, with its `relation`, the `head` that it depends on, and its `parsing` if
the word has several readings. A node may name a `construction`, such as "genitive absolute". The limits
are 256 words, 32 readings a word, 64 diagrams and 10,000 passages.

| A question's `type` | Asks for | Answer with |
|-|-|-|
| `main_verb` | The main verb | `{"type": "main_verb", "word": 0}` |
| `form` | All or part of `word`'s parsing | `{"type": "form", "word": 2, "parsing": ["noun", "plural"]}` |
| `subject` | The subject of `word` | A connection, or `{"type": "implied_subject"}` |
| `dependent` | A word that depends on `word` | `{"type": "connection", "word": 1, "head": 2, "relation": "article"}` |
| `head` | What `word` depends on | A connection |

| Verdict | Meaning | A mistake? |
|-|-|-|
| `accepted` | It fits an approved diagram, together with the earlier answers | no |
| `other_reading` | It fits an approved diagram that earlier answers ruled out | no |
| `extra_detail` | It may be true of an approved diagram, but has a feature that the instructor left out, such as a pronoun's person | no |
| `possible_form` | The word can have that form, but doesn't here | yes |
| `impossible_form` | None of the word's readings has that form | yes |
| `wrong_relation` | The head is right in some diagram, but the relation isn't | yes |
| `wrong_connection` | No diagram has that main verb, head or implied subject | yes |

## What's proved, and what isn't
Proved, for every passage and every series of answers:
- An answer is accepted exactly when it fits an approved diagram together with the earlier accepted ones.
  Other answers leave those as they were, and some diagram always fits them all. Whether a diagram's
  subject is implied is only tested, against a model on random sentences.
- What an approved diagram says of a word is never judged a mistake, and never adds to a student's missed
  constructions. No part of a listed reading is judged impossible. The feedback's wording is only tested.
- No question rules out a diagram that's still open: each has something left to answer it with. That the
  questions come in outward order, and come to an end, is only tested.
- A finished diagram shows each word exactly once, with the parsing, head and relation of an approved one.
- The next sentence isn't the last one again if there's another, and has a missed construction if any
  other does. Counting mistakes, and finding the sentences that have a construction, are only tested.
- After a revision that keeps the diagrams, accepted answers still fit one.
- A student's saved work is only read for that student. This trusts signing in.

Checked on every change: a diagram is a tree under one main verb, only the instructor changes a passage,
a revision keeps its diagrams, and only a student changes their own work, until its passage is removed.

Only tested: the routes and their JSON, answers that race, and that accepted answers survive crashes and
disk faults. test/largest.py runs the built server at the limits above.
