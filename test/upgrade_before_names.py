#!/usr/bin/env python3
"""Runs the built server on data from before names were asked for.

The build at "Add the ticket: Ask students to name each construction" wrote the data. It has the four
passages of `named_library` in src/samples.tests. Ann has finished the first, and Bob has placed and
parsed all but its last word.
"""
from harness import Server, call, log_in, restore, yours

restore("before-names.zip")
with Server() as server:
    prof, ann, bob = map(log_in, ["prof", "ann", "bob"])
    love = "/passages/" + call(ann, "GET", "/passages")["passages"][0]["id"]
    finished = call(ann, "GET", f"{love}/attempt")
    assert finished["finished"] and yours(finished) == [True, True]

    def answer(student, **body):
        return call(student, "POST", f"{love}/answers", body)

    reply = answer(ann, type="construction", word=3, name="genitive absolute")
    assert reply["verdict"] == "wrong_construction" and reply["attempt"] == finished
    assert call(ann, "GET", "/progress")["missed"] == []

    answer(bob, type="connection", word=5, head=4, relation="direct_object")
    asked = answer(bob, type="form", word=5, parsing=["pronoun", "accusative"])["attempt"]["question"]
    assert (asked["type"], asked["word"]) == ("construction", 3)
    assert asked["choices"] == ["objective genitive", "possessive genitive", "subjective genitive"]
    reply = answer(bob, type="construction", word=3, name="objective genitive")
    assert yours(reply["attempt"]) == [False, True]

    # An old passage can be revised, and is saved in the new layout.
    passage = call(prof, "GET", love)
    passage["diagrams"][1]["nodes"][3]["construction"] = "genitive of object"
    call(prof, "PUT", love, passage)
    server.crash_and_restart()
    assert call(prof, "GET", love) == passage
    assert yours(call(ann, "GET", f"{love}/attempt")) == [True, True]
    revised = call(bob, "GET", f"{love}/attempt")
    assert yours(revised) == [False, True] and revised["words"][3]["construction"] == "genitive of object"
