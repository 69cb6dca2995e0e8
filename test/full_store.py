#!/usr/bin/env python3
# Fills the built server's memory with new crashes, and then sends it known ones. A scene can't do
# this, since its simulated shortage is so deep that the store refuses even a FIX.
import json, os, socket, subprocess

PORT = int(os.environ["PORT"])
TOKEN = "a-token-that-is-only-for-tests"
TRY_LATER = {"refused": "try_later"}


def ask(line, body=""):
    connection.write(f"{line}\n{body}")
    connection.flush()
    return json.loads(connection.readline())


def report(calls, version="1.0"):
    stack = [{"function": call} for call in calls]
    body = json.dumps({"error": "E", "version": version, "stack": stack})
    return ask(f"REPORT {len(body)}", body)


def summary(group):
    shown = ask(f"SHOW {group}")["summary"]
    return shown["status"], shown["reports"]


# Large crashes take most of the room, and small ones take what's left. A first refusal isn't the
# end, since the store gives some memory back as it tidies up.
def fill():
    for size in [50, 1]:
        refusals = 0
        for i in range(20_000):
            reply = report([f"f{size}_{i}_{depth}".ljust(300, "x") for depth in range(size)])
            refusals = refusals + 1 if reply == TRY_LATER else 0
            if refusals == 200:
                break
        assert reply == TRY_LATER, reply


server = subprocess.Popen(
    [os.environ["PROGRAM"], "--listen", f"127.0.0.1:{PORT}", "--quota", "100000"],
    env={**os.environ, "TOKENS": f"ann:{TOKEN}", "STET_MEMORY": "64M"},
    stdout=subprocess.PIPE,
)
try:
    assert server.stdout.readline().startswith(b"listening"), "the server didn't start"
    connection = socket.create_connection(("127.0.0.1", PORT), timeout=60).makefile("rw")
    ask(f"AUTH {TOKEN}")
    calls = [f"shop.Checkout.step{i}" for i in range(50)]
    assert report(calls) == {"group": 1}
    ask("FIX 1 1.5")

    fill()
    reply = report(calls, "1.6")
    assert reply == {"group": 1}, reply
    assert summary(1) == ("reopened", 2)
finally:
    server.kill()
