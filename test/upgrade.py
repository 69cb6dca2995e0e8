#!/usr/bin/env python3
# Starts the built server on data that older builds saved, which is in samples/.
# - before_clues: that build was sent KNOWN, in order, and then `FIX 1 1.1`.
# - before_variant_fixes: that build was sent `std::a f` and `std::b f` from 1.0, `FIX 1 1.1`, and
#   `std::b f` from 1.2. Then `std::a g` from 999, `std::b g` from 1.0, `FIX 2 1.1`, and `h` from 1.3.
# - before_endings: that build was sent `total` from 1.0-final, and then `FIX 1 1.0`.
# - before_cycles: that build was sent RUNAWAY from 1.0, and then `FIX 1 1.1`.
# - guessed_cycle: the same, once a later build had opened it and worked out a cycle from its example.
import contextlib, json, os, shutil, socket, subprocess, tarfile

PORT = int(os.environ["PORT"])
TOKEN = "a-token-that-is-only-for-tests"
SAMPLES = os.path.join(os.path.dirname(__file__), "samples")


def named(calls, limit=None):
    return [{"function": call} for call in calls.split()[:limit]]


def walk(site, depth):
    return "TypeError", named(f"{site} {'walk ' * depth} render page main start", 10)


def overflow(helpers):
    return "StackOverflowError", named(f"{helpers} {'walk visit ' * 512}", 1024)


def anonymous(file):
    router = {"function": "next", "file": "node_modules/router/route.js"}
    return "TypeError", [{"file": file, "line": 3}, router]


def runaway(calls):
    return "RecursionError", named(calls)


# Its innermost 50 frames are mostly a helper's.
RUNAWAY = runaway(f"{'format ' * 40} {'walk ' * 950} main")

# Each is a crash and the group that it's in.
KNOWN = [
    (walk("leaf", 1), 1),
    (walk("leaf", 7), 2),
    (walk("twig", 12), 3),
    (overflow("key size"), 4),
    (overflow("label weigh"), 5),
    (("TypeError", named("std::stoi parse main")), 6),
    (anonymous("cart.js"), 7),
]


def ask(line, body=""):
    connection.write(f"{line}\n{body}")
    connection.flush()
    return json.loads(connection.readline())


def report(crash, version="1.0"):
    body = json.dumps({"error": crash[0], "version": version, "stack": crash[1]})
    return ask(f"REPORT {len(body)}", body)["group"]


def check_old_groups():
    listed = [(it["group"], it["reports"], it.get("fix")) for it in ask("LIST")["groups"]]
    assert listed == [(1, 1, "1.1")] + [(group, 1, None) for group in range(2, 8)], listed
    for crash, group in KNOWN[:-1]:
        assert report(crash) == group, group


def check_new_crashes():
    assert report(walk("leaf", 12), "1.2") == 1
    assert ask("SHOW 1")["summary"]["status"] == "reopened"
    assert report(walk("twig", 1)) == 3
    assert report(overflow("hash")) == 4
    assert [report(anonymous(file)) for file in ["cart.js", "login.js"]] == [8, 9]


def statuses():
    groups = ask("LIST")["groups"]
    return {it["group"]: (it["status"], it.get("fix"), it["reports"]) for it in groups}


def check_old_fixes():
    assert statuses() == {1: ("reopened", "1.1", 3), 2: ("fixed", "1.1", 2), 3: ("open", None, 1)}
    ask("SPLIT 1 2")
    assert (statuses()[1], statuses()[4]) == (("fixed", "1.1", 1), ("reopened", "1.1", 2))

    # Group 2 was saved as fixed, so its report from 999 came before the FIX.
    assert report(("TypeError", named("std::b g")), "1.2") == 2
    ask("SPLIT 2 4")
    assert (statuses()[2], statuses()[5]) == (("fixed", "1.1", 1), ("reopened", "1.1", 2))

    assert ask("MERGE 2 3")["status"] == "reopened"
    ask("SPLIT 3 3")
    assert (statuses()[3], statuses()[6]) == (("open", None, 1), ("fixed", "1.1", 1))


def check_rules_on_old_variants():
    pattern = json.dumps({"error": "*", "calls": ["f"]})
    assert ask(f"PREVIEW {pattern}")["reports"] == 3
    assert ask(f"RULE 2 {pattern}")["moved"] == 2
    assert report(("TypeError", named("f main"))) == 2
    assert statuses() == {2: ("reopened", "1.1", 6), 3: ("open", None, 1)}

    ask("SPLIT 2 3 4")
    assert (statuses()[2], statuses()[4]) == (("reopened", "1.1", 4), ("fixed", "1.1", 2))


def check_old_versions():
    # These are the replies that the older build gave.
    seen = {"reports": 1, "error": "TypeError", "oldest": "1.0-final", "newest": "1.0-final"}
    summary = {**seen, "group": 1, "status": "fixed", "fix": "1.0", "at": "total", "variants": 1}
    summary["last_seen"] = "2027-01-06T16:20:48.508Z"
    example = {"version": "1.0-final", "depth": 1, "stack": named("total")}
    variant = {**seen, "variant": 1, "calls": ["total"], "via": [], "examples": [example]}
    assert ask("LIST") == {"total_reports": 1, "groups": [summary]}
    assert ask("SHOW 1") == {"summary": summary, "variants": [variant]}

    assert report(("TypeError", named("total")), "1.0-final") == 1
    assert statuses() == {1: ("fixed", "1.0", 2)}
    assert report(("TypeError", named("total")), "1.0.Final") == 1
    assert statuses() == {1: ("reopened", "1.0", 3)}


def check_true_cycle():
    assert report(runaway(f"{'format ' * 990} report start"), "1.1") == 2
    assert statuses() == {1: ("fixed", "1.1", 2), 2: ("open", None, 1)}
    assert report(runaway(f"key {'walk ' * 990} main"), "1.1") == 1
    assert statuses()[1] == ("reopened", "1.1", 3)
    assert ask("SHOW 1")["summary"]["at"] == "walk"


@contextlib.contextmanager
def unpacked(sample):
    with tarfile.open(os.path.join(SAMPLES, f"{sample}.tar.gz")) as archive:
        archive.extractall(sample)
    try:
        yield f"{sample}/data"
    finally:
        shutil.rmtree(sample)


@contextlib.contextmanager
def server_in(data):
    server = subprocess.Popen(
        [os.environ["PROGRAM"], "--listen", f"127.0.0.1:{PORT}", "--data", data],
        env={**os.environ, "TOKENS": f"ann:{TOKEN}"},
        stdout=subprocess.PIPE,
    )
    try:
        assert server.stdout.readline().startswith(b"listening"), "the server didn't start"
        yield socket.create_connection(("127.0.0.1", PORT), timeout=60).makefile("rw")
    finally:
        server.kill()
        server.wait()


@contextlib.contextmanager
def server_on(sample):
    with unpacked(sample) as data, server_in(data) as connection:
        yield connection


with server_on("before_clues") as connection:
    ask(f"AUTH {TOKEN}")
    check_old_groups()
    check_new_crashes()

with server_on("before_variant_fixes") as connection:
    ask(f"AUTH {TOKEN}")
    check_old_fixes()

with server_on("before_variant_fixes") as connection:
    ask(f"AUTH {TOKEN}")
    check_rules_on_old_variants()

with server_on("before_endings") as connection:
    ask(f"AUTH {TOKEN}")
    check_old_versions()

for sample in ["before_cycles", "guessed_cycle"]:
    with unpacked(sample) as data:
        with server_in(data) as connection:
            assert report(RUNAWAY) == 1
        with server_in(data) as connection:
            ask(f"AUTH {TOKEN}")
            check_true_cycle()
