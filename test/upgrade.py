#!/usr/bin/env python3
# Starts the built server on data that older builds saved, which is in samples/.
# - before_clues: that build was sent KNOWN, in order, and then `FIX 1 1.1`.
# - before_variant_fixes: that build was sent `std::a f` and `std::b f` from 1.0, `FIX 1 1.1`, and
#   `std::b f` from 1.2. Then `std::a g` from 999, `std::b g` from 1.0, `FIX 2 1.1`, and `h` from 1.3.
# - before_endings: that build was sent `total` from 1.0-final, and then `FIX 1 1.0`.
# - before_cycles: that build was sent RUNAWAY from 1.0, and then `FIX 1 1.1`.
# - guessed_cycle: the same, once a later build had opened it and worked out a cycle from its example.
import contextlib, os, shutil, tarfile
from harness import Client, named, pattern, report, server, sign_in

SAMPLES = os.path.join(os.path.dirname(__file__), "samples")


def crash(calls, version="1.0", error="TypeError", max_frames=None):
    return report(named(calls.split()[:max_frames]), version, error)


def walk(site, depth, version="1.0"):
    return crash(f"{site} {'walk ' * depth} render page main start", version, max_frames=10)


def overflow(helpers):
    return crash(f"{helpers} {'walk visit ' * 512}", error="StackOverflowError", max_frames=1024)


def anonymous(file):
    router = {"function": "next", "file": "node_modules/router/route.js"}
    return report([{"file": file, "line": 3}, router])


def runaway(calls, version="1.0"):
    return crash(calls, version, "RecursionError")


# Its innermost 50 frames are mostly a helper's.
RUNAWAY = runaway(f"{'format ' * 40} {'walk ' * 950} main")

# Each is a report and the group that it's in.
KNOWN = [
    (walk("leaf", 1), 1),
    (walk("leaf", 7), 2),
    (walk("twig", 12), 3),
    (overflow("key size"), 4),
    (overflow("label weigh"), 5),
    (crash("std::stoi parse main"), 6),
    (anonymous("cart.js"), 7),
]


def check_old_groups(client):
    groups = client.ask("LIST")["groups"]
    listed = [(it["group"], it["reports"], it.get("fix")) for it in groups]
    assert listed == [(1, 1, "1.1")] + [(group, 1, None) for group in range(2, 8)], listed
    for request, group in KNOWN[:-1]:
        assert client.land(request) == group, group


def check_new_crashes(client):
    assert client.land(walk("leaf", 12, "1.2")) == 1
    assert client.ask("SHOW 1")["summary"]["status"] == "reopened"
    assert client.land(walk("twig", 1)) == 3
    assert client.land(overflow("hash")) == 4
    assert [client.land(anonymous(file)) for file in ["cart.js", "login.js"]] == [8, 9]


def statuses(client):
    groups = client.ask("LIST")["groups"]
    return {it["group"]: (it["status"], it.get("fix"), it["reports"]) for it in groups}


def check_old_fixes(client):
    saved = {1: ("reopened", "1.1", 3), 2: ("fixed", "1.1", 2), 3: ("open", None, 1)}
    assert statuses(client) == saved
    client.ask("SPLIT 1 2")
    assert statuses(client)[1] == ("fixed", "1.1", 1)
    assert statuses(client)[4] == ("reopened", "1.1", 2)

    # Group 2 was saved as fixed, so its report from 999 came before the FIX.
    assert client.land(crash("std::b g", "1.2")) == 2
    client.ask("SPLIT 2 4")
    assert statuses(client)[2] == ("fixed", "1.1", 1)
    assert statuses(client)[5] == ("reopened", "1.1", 2)

    assert client.ask("MERGE 2 3")["status"] == "reopened"
    client.ask("SPLIT 3 3")
    assert statuses(client)[3] == ("open", None, 1)
    assert statuses(client)[6] == ("fixed", "1.1", 1)


def check_rules_on_old_variants(client):
    any_f = pattern(["f"], error="*")
    assert client.ask(f"PREVIEW {any_f}")["reports"] == 3
    assert client.ask(f"RULE 2 {any_f}")["moved"] == 2
    assert client.land(crash("f main")) == 2
    assert statuses(client) == {2: ("reopened", "1.1", 6), 3: ("open", None, 1)}

    client.ask("SPLIT 2 3 4")
    assert statuses(client)[2] == ("reopened", "1.1", 4)
    assert statuses(client)[4] == ("fixed", "1.1", 2)


def check_old_versions(client):
    # These are the replies that the older build gave.
    seen = {"reports": 1, "error": "TypeError", "oldest": "1.0-final", "newest": "1.0-final"}
    summary = {**seen, "group": 1, "status": "fixed", "fix": "1.0", "at": "total", "variants": 1}
    summary["last_seen"] = "2027-01-06T16:20:48.508Z"
    example = {"version": "1.0-final", "depth": 1, "stack": named(["total"])}
    variant = {**seen, "variant": 1, "calls": ["total"], "via": [], "examples": [example]}
    assert client.ask("LIST") == {"total_reports": 1, "groups": [summary]}
    assert client.ask("SHOW 1") == {"summary": summary, "variants": [variant]}

    assert client.land(crash("total", "1.0-final")) == 1
    assert statuses(client) == {1: ("fixed", "1.0", 2)}
    assert client.land(crash("total", "1.0.Final")) == 1
    assert statuses(client) == {1: ("reopened", "1.0", 3)}


def check_true_cycle(client):
    assert client.land(runaway(f"{'format ' * 990} report start", "1.1")) == 2
    assert statuses(client) == {1: ("fixed", "1.1", 2), 2: ("open", None, 1)}
    assert client.land(runaway(f"key {'walk ' * 990} main", "1.1")) == 1
    assert statuses(client)[1] == ("reopened", "1.1", 3)
    assert client.ask("SHOW 1")["summary"]["at"] == "walk"


@contextlib.contextmanager
def unpacked(sample):
    with tarfile.open(os.path.join(SAMPLES, f"{sample}.tar.gz")) as archive:
        archive.extractall(sample)
    try:
        yield f"{sample}/data"
    finally:
        shutil.rmtree(sample)


@contextlib.contextmanager
def server_on(sample):
    with unpacked(sample) as data, server("--data", data):
        yield sign_in()


with server_on("before_clues") as client:
    check_old_groups(client)
    check_new_crashes(client)

with server_on("before_variant_fixes") as client:
    check_old_fixes(client)

with server_on("before_variant_fixes") as client:
    check_rules_on_old_variants(client)

with server_on("before_endings") as client:
    check_old_versions(client)

for sample in ["before_cycles", "guessed_cycle"]:
    with unpacked(sample) as data:
        with server("--data", data):
            assert Client().land(RUNAWAY) == 1
        with server("--data", data):
            check_true_cycle(sign_in())
