#!/usr/bin/env python3
"""Runs the built server on the largest passage and a full library, and kills it in between."""
import concurrent.futures
import itertools

from harness import Server, call, log_in, slowest

WORDS, READINGS, DIAGRAMS, PASSAGES = 256, 32, 64, 10_000


def largest_passage():
    """A chain of words. Its diagrams differ only at the far end, so they all stay open longest."""
    choices = itertools.product(
        ["present", "aorist", "perfect", "future"],
        ["nominative", "genitive", "dative", "accusative"],
        ["singular", "plural"],
    )
    rest = ["verb", "passive", "participle", "third_person", "masculine", "superlative"]
    readings = [rest + list(choice) for choice in choices]
    assert len(readings) == READINGS

    def node(diagram, word):
        place = {"head": word - 1, "relation": "modifier"} if word else {"relation": "main_verb"}
        if word == WORDS - 1:
            place["head"] = diagram
        return place | {"parsing": readings[-1], "construction": f"{diagram} {word} ".ljust(100, "α")}

    return {
        "reference": "largest",
        "words": [{"text": "ω" * 100, "gloss": "ω" * 100, "readings": readings}] * WORDS,
        "diagrams": [
            {"translation": "ω" * 4000, "nodes": [node(diagram, word) for word in range(WORDS)]}
            for diagram in range(DIAGRAMS)
        ],
    }


def work_through(student, id, nodes):
    """Follows one diagram, with a mistake before some of the answers."""
    view = call(student, "POST", "/passages/:id/attempt", id=id, status=201)

    def answer(body, verdict="accepted"):
        reply = call(student, "POST", "/passages/:id/answers", body, id)
        assert reply["verdict"] == verdict, reply["feedback"]
        return reply["attempt"]

    while not view["finished"]:
        kind, word = view["question"]["type"], view["question"].get("word")
        if kind == "main_verb":
            view = answer({"type": "main_verb", "word": 0})
        elif kind == "subject":
            view = answer({"type": "implied_subject"})
        elif kind == "form":
            if word % 16 == 0:
                answer({"type": "form", "word": word, "parsing": ["noun"]}, "impossible_form")
            view = answer({"type": "form", "word": word, "parsing": nodes[word]["parsing"]})
        elif kind == "construction":
            name, choices = nodes[word]["construction"], view["question"]["choices"]
            assert len(choices) == 100 and name in choices and choices == sorted(set(choices))
            if word % 16 == 0:
                answer({"type": "no_construction", "word": word}, "wrong_construction")
            if word == WORDS - 1:
                assert len(call(student, "GET", "/progress")["missed"]) == DIAGRAMS * WORDS // 16
            view = answer({"type": "construction", "word": word, "name": name})
        else:
            word = word + 1 if kind == "dependent" else word
            link = {"word": word, "head": nodes[word]["head"], "relation": "modifier"}
            view = answer({"type": "connection"} | link)

    assert [word.get("head") for word in view["words"]] == [node.get("head") for node in nodes]
    answer({"type": "connection", "word": WORDS - 1, "head": 0, "relation": "modifier"}, "other_reading")
    return view


def check_wrong_features(student, id):
    """No diagram has any of these, and there's one of each category."""
    wrong = "noun imperfect active optative first_person vocative dual neuter comparative".split()
    answer = {"type": "form", "word": WORDS - 1, "parsing": wrong[::-1]}
    assert call(student, "POST", "/passages/:id/answers", answer, id)["wrong_features"] == wrong


def correct_every_name(instructor, student, id, passage):
    """The student has finished the first diagram, and keeps it through each revision."""
    for old, new in ["αβ", "βγ", "γδ"]:
        for diagram in passage["diagrams"]:
            for node in diagram["nodes"]:
                node["construction"] = node["construction"].replace(old, new)
        call(instructor, "PUT", "/passages/:id", passage, id)

    view = call(student, "GET", "/passages/:id/attempt", id=id)
    assert [diagram["is_yours"] for diagram in view["approved"]] == [True] + [False] * (DIAGRAMS - 1)
    names = [node["construction"] for node in passage["diagrams"][0]["nodes"]]
    assert [word["construction"] for word in view["words"]] == names
    return view


def check_twins(instructor, student):
    """All of its diagrams are twins, each word could be 20 others, and each name has look-alikes."""
    passage = largest_passage()
    passage["words"] = [word | {"text": "’ΟΥ" + "ΑΙ" * 48} for word in passage["words"]]
    for number, diagram in enumerate(passage["diagrams"]):
        diagram["translation"] = str(number).ljust(4000, "ω")
        diagram["nodes"][-1]["head"] = 0
        for node in diagram["nodes"]:
            node["construction"] = node["construction"].replace("ααα", "’\u00ad")
    id = call(instructor, "POST", "/passages", passage, status=201)["id"]
    call(student, "POST", "/passages/:id/attempt", id=id, status=201)
    name = passage["diagrams"][1]["nodes"][0]["construction"]
    call(student, "POST", "/passages/:id/answers", {"type": "construction", "word": 0, "name": name}, id)

    def revise(status):
        call(instructor, "PUT", "/passages/:id", passage, id, status)
        reply = call(student, "POST", "/passages/:id/answers", {"type": "form", "word": 0, "parsing": ["noun"]}, id)
        assert reply["verdict"] == "impossible_form" and reply["attempt"]["open_diagrams"] == 1

    for diagram in passage["diagrams"]:
        for word, node in enumerate(diagram["nodes"]):
            node["construction"] = f"{word} ".ljust(100, "α")
    last = passage["diagrams"][-1]
    translation, last["translation"] = last["translation"], "another"
    revise(409)
    last["translation"] = translation
    revise(200)
    revise(200)
    passage["diagrams"].reverse()
    revise(200)
    call(instructor, "DELETE", "/passages/:id", id=id, status=204)


def fill_library(instructor, student):
    def add(number, status=201):
        nodes = [{"relation": "main_verb", "construction": f"construction {number % 100}"}]
        nodes += [{"head": 0, "relation": "complement"}] * 19
        tense = {PASSAGES - 1: "aorist", PASSAGES: "future"}.get(number, "present")
        words = [{"text": "λέγειν", "readings": [["verb", tense, "active", "infinitive"]]}] * 20
        passage = {"reference": str(number), "words": words, "diagrams": [{"nodes": nodes}]}
        return call(instructor, "POST", "/passages", passage, status=status).get("id")

    with concurrent.futures.ThreadPoolExecutor(8) as pool:
        ids = list(pool.map(add, range(1, PASSAGES)))
    add(PASSAGES, status=409)

    call(student, "POST", "/passages/:id/attempt", id=ids[41], status=201)
    call(student, "POST", "/passages/:id/answers", {"type": "main_verb", "word": 1}, ids[41])
    return ids[41]


def check_shared_readings(student, id):
    """Every short passage has this form. Just one lists an aorist, and the one that was refused a future."""
    for tense, verdict in [("aorist", "possible_form"), ("future", "impossible_form")]:
        answer = {"type": "form", "word": 0, "parsing": [tense]}
        assert call(student, "POST", "/passages/:id/answers", answer, id)["verdict"] == verdict


def check_choices(student, id):
    """The short passages have 100 names between them. This leaves the last question unanswered."""
    answers = [{"type": "main_verb", "word": 0}, {"type": "implied_subject"}]
    answers += [{"type": "connection", "word": word, "head": 0, "relation": "complement"} for word in range(1, 20)]
    answers += [{"type": "form", "word": word, "parsing": ["verb", "present", "active", "infinitive"]} for word in range(20)]
    for answer in answers:
        view = call(student, "POST", "/passages/:id/answers", answer, id)["attempt"]
    assert view["question"]["choices"] == sorted(f"construction {number}" for number in range(100))


with Server(INSTRUCTOR_NAME="prof", INSTRUCTOR_PASSWORD="prof password") as server:
    instructor = log_in("prof")
    login = {"name": "ann", "password": "another long password"}
    student = call("", "POST", "/join", login)["token"]

    passage = largest_passage()
    id = call(instructor, "POST", "/passages", passage, status=201)["id"]
    passage["diagrams"].reverse()
    call(instructor, "PUT", "/passages/:id", passage, id)
    work_through(student, id, passage["diagrams"][0]["nodes"])
    check_wrong_features(student, id)
    assert len(call(student, "GET", "/progress")["missed"]) == WORDS // 16  # The rest are taken back.
    finished = correct_every_name(instructor, student, id, passage)
    check_twins(instructor, student)
    short = fill_library(instructor, student)
    check_shared_readings(student, short)
    check_choices(student, short)

    server.crash_and_restart()
    assert call(student, "GET", "/passages/:id/attempt", id=id) == finished
    check_shared_readings(student, short)
    assert call(instructor, "GET", "/passages/:id", id=id) == passage
    assert len(call(student, "GET", "/passages?limit=200")["passages"]) == 200
    assert len(call(student, "GET", "/progress")["missed"]) == 2  # The others have been renamed.
    assert call(student, "GET", "/next")["practices"] == ["complement", "construction 42"]
    call(instructor, "DELETE", "/passages/:id", id=id, status=204)

    server.stop()
    for name, seconds in slowest.items():
        print(f"{seconds * 1000:6.0f} ms  {name}")
