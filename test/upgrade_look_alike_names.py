#!/usr/bin/env python3
"""Runs the built server on data with names that look alike.

The build at "Add the ticket: Stop students being pushed toward another reading…" wrote the data. It has
the sample about love, and five of the one about the kingdom, whose word 4 is named
  "objective genitive" with a soft hyphen, "Colwell's rule", "Colwell’s rule",
  both of those in two diagrams, and a soft hyphen alone.
Ann has missed each Colwell spelling once, finished the passage with the second, and drawn the other
and the one about love. Bob has finished the last two, choosing the second diagram. Cat has drawn the
passage with "Colwell’s rule", and missed that name.
"""
from harness import Server, call, log_in, restore, yours

restore("look-alike-names.zip")
with Server() as server:
    prof, ann, bob, cat = map(log_in, ["prof", "ann", "bob", "cat"])
    paths = ["/passages/" + passage["id"] for passage in call(ann, "GET", "/passages")["passages"]]
    love, _, straight, curly, both, blank = paths

    def name(student, path, word, name):
        return call(student, "POST", f"{path}/answers", {"type": "construction", "word": word, "name": name})

    def missed(student):
        return [(it["construction"], it["need"]) for it in call(student, "GET", "/progress")["missed"]]

    choices = call(ann, "GET", f"{love}/attempt")["question"]["choices"]
    assert choices == ["colwell's rule", "objective genitive", "subjective genitive"], choices
    assert missed(ann) == [("colwell's rule", 2)]
    assert call(ann, "GET", "/next")["practices"] == ["colwell's rule"]
    kept = call(ann, "GET", f"{curly}/attempt")
    assert kept["finished"] and kept["words"][4]["construction"] == "colwell's rule"
    assert name(ann, love, 3, "objec\u00adtive genitive")["verdict"] == "accepted"
    for path in [straight, curly]:
        for apostrophe in "'\u2019":
            assert name(ann, path, 4, f"Colwell{apostrophe}s rule")["verdict"] == "accepted"

    # Cat's attempt has already counted the name, so it neither counts it again nor clears it.
    assert name(cat, curly, 4, "objective genitive")["verdict"] == "wrong_construction"
    assert name(cat, curly, 4, "Colwell's rule")["attempt"]["finished"]
    assert missed(cat) == [("colwell's rule", 1)]

    # Two diagrams now have one name. Bob keeps his own, and a new answer fits both.
    assert yours(name(bob, both, 4, "Colwell's rule")["attempt"]) == [False, True]
    call(cat, "POST", f"{both}/attempt", status=201)
    assert name(cat, both, 4, "Colwell's rule")["attempt"]["open_diagrams"] == 2
    unnamed = call(bob, "GET", f"{blank}/attempt")
    assert yours(unnamed) == [True] and "construction" not in unnamed["words"][4]

    # All of that holds after a crash, both before and after the passages are saved in the new layout.
    for resaved in [[], paths]:
        for path in resaved:
            call(prof, "PUT", path, call(prof, "GET", path))
        server.crash_and_restart()
        assert missed(ann) == [("colwell's rule", 2)] and call(ann, "GET", f"{curly}/attempt") == kept
        assert yours(call(bob, "GET", f"{both}/attempt")) == [False, True]
        assert call(cat, "GET", f"{both}/attempt")["open_diagrams"] == 2
