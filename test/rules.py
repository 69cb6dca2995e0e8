#!/usr/bin/env python3
# Runs rules on the built server at their real size: 10,000 groups, and 500 of the slowest patterns.
import json, os, socket, subprocess, time
from concurrent.futures import ThreadPoolExecutor

PORT = int(os.environ["PORT"])
TOKEN = "a-token-that-is-only-for-tests"
GROUPS = 10_000
SENDERS = 20


class Client:
    def __init__(self):
        self.stream = socket.create_connection(("127.0.0.1", PORT), timeout=60).makefile("rw")

    def ask(self, line, body=""):
        self.stream.write(f"{line}\n{body}")
        self.stream.flush()
        return json.loads(self.stream.readline())

    def report(self, calls, error="TypeError"):
        stack = [{"function": call} for call in calls]
        body = json.dumps({"error": error, "version": "1.0", "stack": stack})
        return self.ask(f"REPORT {len(body)}", body)["group"]


def pattern(calls, error="TypeError"):
    return json.dumps({"error": error, "calls": calls})


def send_reports(first):
    client = Client()
    for i in range(first, GROUPS, SENDERS):
        client.report(["price", "total", f"r{i + 1}"])


def check_many_groups():
    with ThreadPoolExecutor(SENDERS) as pool:
        list(pool.map(send_reports, range(SENDERS)))

    found = developer.ask(f"PREVIEW {pattern(['price'])}")
    assert (found["variants"], found["reports"], found["groups"]) == (GROUPS, GROUPS, GROUPS)
    assert [it["group"] for it in found["top"]] == list(range(1, 101))
    assert developer.ask(f"RULE 1 {pattern(['price'])}")["moved"] == GROUPS - 1
    assert [it["reports"] for it in developer.ask("LIST")["groups"]] == [GROUPS]


def check_lands_quickly(group, *crash):
    began = time.monotonic()
    assert developer.report(*crash) == group
    assert time.monotonic() - began < 1


def check_many_stars():
    assert developer.ask(f"RULE 1 {pattern(['*a' * 10 + '*b'])}")["rule"] == 2
    check_lands_quickly(GROUPS + 1, ["a" * 300])

    # This nearly fills a line, and the report matches all but its last piece.
    slowest = pattern(["*a" * 149 + "*"] * 8, "*a" * 800 + "*b*")
    for rule in range(3, 501):
        assert developer.ask(f"RULE 1 {slowest}")["rule"] == rule
    check_lands_quickly(GROUPS + 2, ["a" * 100_000 + str(i) for i in range(8)], "a" * 1024)
    assert len(developer.ask("UNRULE 1")["rules"]) == 499


server = subprocess.Popen(
    [os.environ["PROGRAM"], "--listen", f"127.0.0.1:{PORT}", "--quota", "100000"],
    env={**os.environ, "TOKENS": f"ann:{TOKEN}"},
    stdout=subprocess.PIPE,
)
try:
    assert server.stdout.readline().startswith(b"listening"), "the server didn't start"
    developer = Client()
    developer.ask(f"AUTH {TOKEN}")
    check_many_groups()
    check_many_stars()
finally:
    server.kill()
