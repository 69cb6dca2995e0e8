#!/usr/bin/env python3
# Runs rules on the built server at their real size: 10,000 groups, and 500 of the slowest patterns.
import time
from concurrent.futures import ThreadPoolExecutor
from harness import Client, named, pattern, report, server, sign_in

GROUPS = 10_000
SENDERS = 20


def send_reports(first):
    client = Client()
    for i in range(first, GROUPS, SENDERS):
        client.land(report(named(["price", "total", f"r{i + 1}"])))


def check_many_groups(developer):
    with ThreadPoolExecutor(SENDERS) as pool:
        list(pool.map(send_reports, range(SENDERS)))

    found = developer.ask(f"PREVIEW {pattern(['price'])}")
    assert (found["variants"], found["reports"], found["groups"]) == (GROUPS, GROUPS, GROUPS)
    assert [it["group"] for it in found["top"]] == list(range(1, 101))
    assert developer.ask(f"RULE 1 {pattern(['price'])}")["moved"] == GROUPS - 1
    assert [it["reports"] for it in developer.ask("LIST")["groups"]] == [GROUPS]


def check_lands_quickly(client, group, request):
    began = time.monotonic()
    assert client.land(request) == group
    assert time.monotonic() - began < 1


def check_many_stars(developer):
    assert developer.ask(f"RULE 1 {pattern(['*a' * 10 + '*b'])}")["rule"] == 2
    check_lands_quickly(developer, GROUPS + 1, report(named(["a" * 300])))

    # This nearly fills a line, and the report matches all but its last piece.
    slowest = pattern(["*a" * 149 + "*"] * 8, "*a" * 800 + "*b*")
    for rule in range(3, 501):
        assert developer.ask(f"RULE 1 {slowest}")["rule"] == rule
    stack = named("a" * 100_000 + str(i) for i in range(8))
    check_lands_quickly(developer, GROUPS + 2, report(stack, error="a" * 1024))
    assert len(developer.ask("UNRULE 1")["rules"]) == 499


with server():
    developer = sign_in()
    check_many_groups(developer)
    check_many_stars(developer)
