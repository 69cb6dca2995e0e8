#!/usr/bin/env python3
# Starts the built server on data that was saved before variants had clues. That build was sent
# KNOWN, in order, and then `FIX 1 1.1`.
import json, os, socket, subprocess, tarfile

PORT = int(os.environ["PORT"])
TOKEN = "a-token-that-is-only-for-tests"
OLD_DATA = os.path.join(os.path.dirname(__file__), "samples", "before_clues.tar.gz")


def named(calls, limit=None):
    return [{"function": call} for call in calls.split()[:limit]]


def walk(site, depth):
    return "TypeError", named(f"{site} {'walk ' * depth} render page main start", 10)


def overflow(helpers):
    return "StackOverflowError", named(f"{helpers} {'walk visit ' * 512}", 1024)


def anonymous(file):
    router = {"function": "next", "file": "node_modules/router/route.js"}
    return "TypeError", [{"file": file, "line": 3}, router]


# Each is a crash and the group that it's in.
KNOWN = [
    (walk("leaf", 1), 1),
    (walk("leaf", 7), 2),
    (walk("twig", 12), 3),
    (overflow("key size"), 4),
    (overflow("label weigh"), 5),
    (("TypeError", named("std::stoi parse main")), 6),
    (anonymous("cart.js"), 7),
]


def ask(line, body=""):
    connection.write(f"{line}\n{body}")
    connection.flush()
    return json.loads(connection.readline())


def report(crash, version="1.0"):
    body = json.dumps({"error": crash[0], "version": version, "stack": crash[1]})
    return ask(f"REPORT {len(body)}", body)["group"]


def check_old_groups():
    listed = [(it["group"], it["reports"], it.get("fix")) for it in ask("LIST")["groups"]]
    assert listed == [(1, 1, "1.1")] + [(group, 1, None) for group in range(2, 8)], listed
    for crash, group in KNOWN[:-1]:
        assert report(crash) == group, group


def check_new_crashes():
    assert report(walk("leaf", 12), "1.2") == 1
    assert ask("SHOW 1")["summary"]["status"] == "reopened"
    assert report(walk("twig", 1)) == 3
    assert report(overflow("hash")) == 4
    assert [report(anonymous(file)) for file in ["cart.js", "login.js"]] == [8, 9]


with tarfile.open(OLD_DATA) as archive:
    archive.extractall()
server = subprocess.Popen(
    [os.environ["PROGRAM"], "--listen", f"127.0.0.1:{PORT}"],
    env={**os.environ, "TOKENS": f"ann:{TOKEN}"},
    stdout=subprocess.PIPE,
)
try:
    assert server.stdout.readline().startswith(b"listening"), "the server didn't start"
    connection = socket.create_connection(("127.0.0.1", PORT), timeout=60).makefile("rw")
    ask(f"AUTH {TOKEN}")
    check_old_groups()
    check_new_crashes()
finally:
    server.kill()
