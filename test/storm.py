#!/usr/bin/env python3
# Runs the built server on real sockets: a storm of reports, the largest requests, a kill and
# a full store.
import json, os, random, socket, subprocess
from concurrent.futures import ThreadPoolExecutor

PORT = int(os.environ["PORT"])
TOKEN = "a-token-that-is-only-for-tests"
MAX_REPORT = 1 << 20


def start_server(**settings):
    server = subprocess.Popen(
        [os.environ["PROGRAM"], "--listen", f"127.0.0.1:{PORT}", "--quota", "100000"],
        env={**os.environ, "TOKENS": f"ann:{TOKEN}", **settings},
        stdout=subprocess.PIPE,
    )
    assert server.stdout.readline().startswith(b"listening"), "the server didn't start"
    return server


class Client:
    def __init__(self):
        self.socket = socket.create_connection(("127.0.0.1", PORT), timeout=60)
        self.replies = self.socket.makefile("rb")

    def ask(self, line, body=b""):
        self.socket.sendall(line.encode() + b"\n" + body)
        return json.loads(self.replies.readline())

    def send_report(self, error, version, stack, size=0):
        report = {"error": error, "version": version, "stack": stack}
        body = json.dumps(report, separators=(",", ":")).encode().ljust(size)
        return self.ask(f"REPORT {len(body)}", body)

    def report(self, *parts):
        return self.send_report(*parts)["group"]


def developer():
    client = Client()
    assert client.ask(f"AUTH {TOKEN}") == {"developer": "ann"}
    return client


def noisy_stack(bug, rng):
    calls = ["java.util.List.get"] * rng.randrange(3) + [f"shop.Cart.bug{bug}"]
    calls += ["shop.Tree.visit", "java.util.List.forEach", "shop.Tree.children"] * rng.randrange(9)
    calls += ["shop.Tree.visit", "shop.Main.main"]
    return [
        {"function": call, "line": rng.randrange(999), "address": hex(rng.getrandbits(48))}
        for call in calls
    ]


def send_reports(seed):
    client, rng = Client(), random.Random(seed)
    for i in range(100):
        client.report("IndexError", "1.4", noisy_stack(i % 5, rng))


def check_storm():
    with ThreadPoolExecutor(50) as pool:
        list(pool.map(send_reports, range(50)))
    counts = [group["reports"] for group in developer().ask("LIST")["groups"]]
    assert counts == [1000] * 5, counts


def check_largest_reports():
    client = Client()
    shallow = client.report("E", "1", [{"function": "f"}])
    assert client.report("E", "1", [{"function": "f"}] * 61_000, MAX_REPORT) == shallow
    stacks = [
        [{"function": f"f{i}"} for i in range(47_000)],
        [{}] * 349_000,
        [{"function": "0x:1" * 130_000, "file": "\\/" * 170_000}],
        [{"function": "[0x1 + " * 70_000 + "0x1 + " * 90_000 + "0x1.x"}],
    ]
    for stack in stacks:
        group = client.report("E" * 1024, "1", stack, MAX_REPORT)
        assert len(json.dumps(developer().ask(f"SHOW {group}"))) < 10_000
    assert client.ask(f"REPORT {MAX_REPORT + 1}") == {"refused": "too_large"}


def check_full_store():
    client = Client()
    for i in range(20_000):
        stack = [{"function": f"f{i}_{depth}".ljust(300, "x")} for depth in range(50)]
        reply = client.send_report("E", "1", stack)
        if "refused" in reply:
            break
    assert reply == {"refused": "try_later"}, reply
    client.report("IndexError", "1.4", noisy_stack(0, random.Random(0)))
    assert developer().ask("FIX 2 1.5")["status"] == "fixed"


server = start_server()
try:
    check_storm()
    check_largest_reports()
    assert developer().ask("FIX 1 1.5")["status"] == "fixed"
    before = developer().ask("LIST")
    assert before["total_reports"] == 5006

    server.kill()
    server.wait()
    server = start_server(STET_MEMORY="64M")
    assert developer().ask("LIST") == before
    check_full_store()

    server.terminate()
    assert server.wait(20) == 0, "the server didn't stop cleanly"
finally:
    server.kill()
