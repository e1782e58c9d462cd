#!/usr/bin/env python3
"""Runs the built server on data that older builds saved."""
import json
import os
import pathlib
import shutil
import subprocess
import urllib.request
import zipfile


def start():
    with open("server.log", "a") as log:
        server = subprocess.Popen([os.environ["PROGRAM"]], stdout=subprocess.PIPE, stderr=log)
    assert server.stdout.readline(), "the server didn't start"
    return server


def call(token, method, path, body=None):
    headers = {"Content-Type": "application/json"}
    if token:
        headers["Authorization"] = f"Bearer {token}"
    sent = None if body is None else json.dumps(body).encode()
    request = urllib.request.Request(os.environ["URL"] + path, sent, headers, method=method)
    with urllib.request.urlopen(request, timeout=60) as response:
        return json.load(response)


def log_in(name):
    return call("", "POST", "/login", {"name": name, "password": f"{name} password"})["token"]


def yours(view):
    return [diagram["is_yours"] for diagram in view["approved"]]


def start_on(archive):
    shutil.rmtree("data", ignore_errors=True)
    zipfile.ZipFile(pathlib.Path(__file__).parent / "saved" / archive).extractall("data")
    return start()


# The build at "Add the ticket: Ask students to name each construction" wrote this. It has the four
# passages of `named_library` in src/samples.tests. Ann has finished the first, and Bob has placed and
# parsed all but its last word.
server = start_on("before-names.zip")
try:
    prof, ann, bob = map(log_in, ["prof", "ann", "bob"])
    love = "/passages/" + call(ann, "GET", "/passages")["passages"][0]["id"]
    finished = call(ann, "GET", f"{love}/attempt")
    assert finished["finished"] and yours(finished) == [True, True]

    def answer(student, **body):
        return call(student, "POST", f"{love}/answers", body)

    reply = answer(ann, type="construction", word=3, name="genitive absolute")
    assert reply["verdict"] == "wrong_construction" and reply["attempt"] == finished
    assert call(ann, "GET", "/progress")["missed"] == []

    answer(bob, type="connection", word=5, head=4, relation="direct_object")
    asked = answer(bob, type="form", word=5, parsing=["pronoun", "accusative"])["attempt"]["question"]
    assert (asked["type"], asked["word"]) == ("construction", 3)
    assert asked["choices"] == ["objective genitive", "possessive genitive", "subjective genitive"]
    reply = answer(bob, type="construction", word=3, name="objective genitive")
    assert yours(reply["attempt"]) == [False, True]

    # An old passage can be revised, and is saved in the new layout.
    passage = call(prof, "GET", love)
    passage["diagrams"][1]["nodes"][3]["construction"] = "genitive of object"
    call(prof, "PUT", love, passage)
    server.kill()
    server.wait()
    server = start()
    assert call(prof, "GET", love) == passage
    assert yours(call(ann, "GET", f"{love}/attempt")) == [True, True]
    revised = call(bob, "GET", f"{love}/attempt")
    assert yours(revised) == [False, True] and revised["words"][3]["construction"] == "genitive of object"
finally:
    server.kill()
    server.wait()

# The build at "Add the ticket: Stop students being pushed toward another reading…" wrote this. It has
# the sample about love, and five of the one about the kingdom, whose word 4 is named
#   "objective genitive" with a soft hyphen, "Colwell's rule", "Colwell’s rule",
#   both of those in two diagrams, and a soft hyphen alone.
# Ann has missed each Colwell spelling once, finished the passage with the second, and drawn the other
# and the one about love. Bob has finished the last two, choosing the second diagram. Cat has drawn the
# passage with "Colwell’s rule", and missed that name.
server = start_on("look-alike-names.zip")
try:
    prof, ann, bob, cat = map(log_in, ["prof", "ann", "bob", "cat"])
    paths = ["/passages/" + passage["id"] for passage in call(ann, "GET", "/passages")["passages"]]
    love, _, straight, curly, both, blank = paths

    def name(student, path, word, name):
        return call(student, "POST", f"{path}/answers", {"type": "construction", "word": word, "name": name})

    def missed(student):
        return [(it["construction"], it["need"]) for it in call(student, "GET", "/progress")["missed"]]

    choices = call(ann, "GET", f"{love}/attempt")["question"]["choices"]
    assert choices == ["colwell's rule", "objective genitive", "subjective genitive"], choices
    assert missed(ann) == [("colwell's rule", 2)]
    assert call(ann, "GET", "/next")["practices"] == ["colwell's rule"]
    kept = call(ann, "GET", f"{curly}/attempt")
    assert kept["finished"] and kept["words"][4]["construction"] == "colwell's rule"
    assert name(ann, love, 3, "objec\u00adtive genitive")["verdict"] == "accepted"
    for path in [straight, curly]:
        for apostrophe in "'\u2019":
            assert name(ann, path, 4, f"Colwell{apostrophe}s rule")["verdict"] == "accepted"

    # Cat's attempt has already counted the name, so it neither counts it again nor clears it.
    assert name(cat, curly, 4, "objective genitive")["verdict"] == "wrong_construction"
    assert name(cat, curly, 4, "Colwell's rule")["attempt"]["finished"]
    assert missed(cat) == [("colwell's rule", 1)]

    # Two diagrams now have one name. Bob keeps his own, and a new answer fits both.
    assert yours(name(bob, both, 4, "Colwell's rule")["attempt"]) == [False, True]
    call(cat, "POST", f"{both}/attempt")
    assert name(cat, both, 4, "Colwell's rule")["attempt"]["open_diagrams"] == 2
    unnamed = call(bob, "GET", f"{blank}/attempt")
    assert yours(unnamed) == [True] and "construction" not in unnamed["words"][4]

    # All of that holds after a crash, both before and after the passages are saved in the new layout.
    for resaved in [[], paths]:
        for path in resaved:
            call(prof, "PUT", path, call(prof, "GET", path))
        server.kill()
        server.wait()
        server = start()
        assert missed(ann) == [("colwell's rule", 2)] and call(ann, "GET", f"{curly}/attempt") == kept
        assert yours(call(bob, "GET", f"{both}/attempt")) == [False, True]
        assert call(cat, "GET", f"{both}/attempt")["open_diagrams"] == 2
finally:
    server.kill()
