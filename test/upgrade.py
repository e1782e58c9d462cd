#!/usr/bin/env python3
"""Runs the built server on data that was saved before students were asked to name constructions.

The build at "Add the ticket: Ask students to name each construction" wrote saved/before-names.zip. It
has the four passages of `named_drafts` in src/samples.tests. Ann has finished the first, and Bob has
placed and parsed all but its last word.
"""
import json
import os
import pathlib
import subprocess
import urllib.request
import zipfile


def start():
    with open("server.log", "a") as log:
        server = subprocess.Popen([os.environ["PROGRAM"]], stdout=subprocess.PIPE, stderr=log)
    assert server.stdout.readline(), "the server didn't start"
    return server


def call(token, method, path, body=None):
    headers = {"Content-Type": "application/json"}
    if token:
        headers["Authorization"] = f"Bearer {token}"
    sent = None if body is None else json.dumps(body).encode()
    request = urllib.request.Request(os.environ["URL"] + path, sent, headers, method=method)
    with urllib.request.urlopen(request, timeout=60) as response:
        return json.load(response)


def log_in(name):
    return call("", "POST", "/login", {"name": name, "password": f"{name} password"})["token"]


def yours(view):
    return [diagram["is_yours"] for diagram in view["approved"]]


zipfile.ZipFile(pathlib.Path(__file__).parent / "saved" / "before-names.zip").extractall("data")
server = start()
try:
    prof, ann, bob = map(log_in, ["prof", "ann", "bob"])
    love = "/passages/" + call(ann, "GET", "/passages")["passages"][0]["id"]
    finished = call(ann, "GET", f"{love}/attempt")
    assert finished["finished"] and yours(finished) == [True, True]

    def answer(student, **body):
        return call(student, "POST", f"{love}/answers", body)

    reply = answer(ann, type="construction", word=3, name="genitive absolute")
    assert reply["verdict"] == "wrong_construction" and reply["attempt"] == finished
    assert call(ann, "GET", "/progress")["missed"] == []

    answer(bob, type="connection", word=5, head=4, relation="direct_object")
    asked = answer(bob, type="form", word=5, parsing=["pronoun", "accusative"])["attempt"]["question"]
    assert (asked["type"], asked["word"]) == ("construction", 3)
    assert asked["choices"] == ["objective genitive", "possessive genitive", "subjective genitive"]
    reply = answer(bob, type="construction", word=3, name="objective genitive")
    assert yours(reply["attempt"]) == [False, True]

    # An old passage can be revised, and is saved in the new layout.
    passage = call(prof, "GET", love)
    passage["diagrams"][1]["nodes"][3]["construction"] = "genitive of object"
    call(prof, "PUT", love, passage)
    server.kill()
    server.wait()
    server = start()
    assert call(prof, "GET", love) == passage
    assert yours(call(ann, "GET", f"{love}/attempt")) == [True, True]
    revised = call(bob, "GET", f"{love}/attempt")
    assert yours(revised) == [False, True] and revised["words"][3]["construction"] == "genitive of object"
finally:
    server.kill()
