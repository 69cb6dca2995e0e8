#!/usr/bin/env python3
# Runs the built server on real sockets: a storm of reports, the largest requests, a kill and
# a full store.
import json, random
from concurrent.futures import ThreadPoolExecutor
from harness import MAX_REPORT, Client, fill, named, report, server, sign_in


def noisy_stack(bug, rng):
    calls = ["java.util.List.get"] * rng.randrange(3) + [f"shop.Cart.bug{bug}"]
    calls += ["shop.Tree.visit", "java.util.List.forEach", "shop.Tree.children"] * rng.randrange(9)
    calls += ["shop.Tree.visit", "shop.Main.main"]
    return [
        {"function": call, "line": rng.randrange(999), "address": hex(rng.getrandbits(48))}
        for call in calls
    ]


def send_reports(seed):
    client, rng = Client(), random.Random(seed)
    for i in range(100):
        client.land(report(noisy_stack(i % 5, rng), "1.4", "IndexError"))


def check_storm():
    with ThreadPoolExecutor(50) as pool:
        list(pool.map(send_reports, range(50)))
    counts = [group["reports"] for group in sign_in().ask("LIST")["groups"]]
    assert counts == [1000] * 5, counts


def check_largest_reports():
    client = Client()
    shallow = client.land(report(named(["f"]), "1", "E"))
    assert client.land(report(named(["f"] * 61_000), "1", "E", MAX_REPORT)) == shallow
    stacks = [
        named(f"f{i}" for i in range(47_000)),
        [{}] * 349_000,
        [{"function": "0x:1" * 130_000, "file": "\\/" * 170_000}],
        [{"function": "[0x1 + " * 70_000 + "0x1 + " * 90_000 + "0x1.x"}],
    ]
    for stack in stacks:
        group = client.land(report(stack, "1", "E" * 1024, MAX_REPORT))
        assert len(json.dumps(sign_in().ask(f"SHOW {group}"))) < 10_000
    assert client.ask(f"REPORT {MAX_REPORT + 1}") == {"refused": "too_large"}


def check_full_store():
    fill()
    Client().land(report(noisy_stack(0, random.Random(0)), "1.4", "IndexError"))
    assert sign_in().ask("FIX 2 1.5")["status"] == "fixed"


with server():
    check_storm()
    check_largest_reports()
    assert sign_in().ask("FIX 1 1.5")["status"] == "fixed"
    before = sign_in().ask("LIST")
    assert before["total_reports"] == 5006

with server(memory="64M") as process:
    assert sign_in().ask("LIST") == before
    check_full_store()

    process.terminate()
    assert process.wait(20) == 0, "the server didn't stop cleanly"
