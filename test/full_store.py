#!/usr/bin/env python3
# Fills the built server's memory with new crashes, and then sends it known ones. A scene can't do
# this, since its simulated shortage is so deep that the store refuses even a FIX.
import json, os, random, socket, subprocess

PORT = int(os.environ["PORT"])
TOKEN = "a-token-that-is-only-for-tests"
TRY_LATER = {"refused": "try_later"}

# The releases are in order, and some take more room to save than others.
RELEASES = ["1.0", "1.4.12-beta.3", "1.5", "1.6.10-rc1+linux.x86-64", "2"]
FIX = RELEASES.index("1.5")
LARGE_GROUP = 10_000


def ask(line, body=""):
    connection.write(f"{line}\n{body}")
    connection.flush()
    return json.loads(connection.readline())


def report(calls, version="1.0"):
    stack = [{"function": call} for call in calls]
    body = json.dumps({"error": "E", "version": version, "stack": stack})
    return ask(f"REPORT {len(body)}", body)


def summary(group):
    shown = ask(f"SHOW {group}")["summary"]
    return shown["status"], shown["reports"]


# Large crashes take most of the room, and small ones take what's left. A first refusal isn't the
# end, since the store gives some memory back as it tidies up.
def fill():
    for size in [50, 1]:
        refusals = 0
        for i in range(20_000):
            reply = report([f"f{size}_{i}_{depth}".ljust(300, "x") for depth in range(size)])
            refusals = refusals + 1 if reply == TRY_LATER else 0
            if refusals == 200:
                break
        assert reply == TRY_LATER, reply


# A crash, and the count and status that its group should have.
class Bug:
    def __init__(self, group, rng):
        self.group, self.reports, self.status = group, 0, "open"
        self.calls = [f"shop.Page{group}.step{i}" for i in range(rng.randint(1, 60))]

    def crash(self, rng):
        release = rng.randrange(len(RELEASES))
        calls = self.calls + self.calls[-1:] * rng.randrange(3)
        reply = report(calls, RELEASES[release])
        assert reply == {"group": self.group}, (self.group, reply)
        self.reports += 1
        if self.status == "fixed" and release >= FIX:
            self.status = "reopened"

    def fix(self):
        assert ask(f"FIX {self.group} {RELEASES[FIX]}")["status"] == "fixed"
        self.status = "fixed"


def draw_bugs(rng):
    bugs = [Bug(group, rng) for group in range(2, 200)]
    for bug in bugs:
        for _ in range(rng.randint(1, 3)):
            bug.crash(rng)
    return bugs


def check_bugs_carry_on(bugs, rng):
    for bug in rng.choices(bugs, k=600):
        if rng.random() < 0.3:
            bug.fix()
        else:
            bug.crash(rng)
        assert summary(bug.group) == (bug.status, bug.reports), bug.group


# Saving this fix for each of the group's variants would take more memory than the server has left.
def check_large_group_is_fixed(group):
    fix = "1-" + "a1" * 63
    assert ask(f"FIX {group} {fix}")["status"] == "fixed"
    for i in range(LARGE_GROUP):
        assert report([f"std::call{i}", "parse"], "1.5") == {"group": group}, i
    assert summary(group) == ("reopened", 2 * LARGE_GROUP)
    assert ask(f"UNFIX {group}")["status"] == "open"


def add_rule(group, call):
    return ask(f"RULE {group} " + json.dumps({"error": "E", "calls": [call]}))


# This uses up the room that's kept for known crashes.
def check_rules_need_room():
    for made in range(500):
        reply = add_rule(1, "?" * 4_000)
        if "refused" in reply:
            break
    assert reply == TRY_LATER, reply


def check_rule_is_removed():
    oldest, *others = ask("RULES")["rules"]
    assert ask(f"UNRULE {oldest['rule']}") == {"rules": others}


def start_server(memory):
    return subprocess.Popen(
        [os.environ["PROGRAM"], "--listen", f"127.0.0.1:{PORT}", "--quota", "100000"],
        env={**os.environ, "TOKENS": f"ann:{TOKEN}", "STET_MEMORY": memory},
        stdout=subprocess.PIPE,
    )


def connect():
    assert server.stdout.readline().startswith(b"listening"), "the server didn't start"
    return socket.create_connection(("127.0.0.1", PORT), timeout=60).makefile("rw")


server = start_server("64M")
try:
    connection = connect()
    ask(f"AUTH {TOKEN}")
    calls = [f"shop.Checkout.step{i}" for i in range(50)]
    assert report(calls) == {"group": 1}
    ask("FIX 1 1.5")
    rng = random.Random(1)
    bugs = draw_bugs(rng)
    for i in range(LARGE_GROUP):
        large_group = report([f"std::call{i}", "parse"])["group"]

    fill()
    check_large_group_is_fixed(large_group)
    check_bugs_carry_on(bugs, rng)
    reply = report(calls, "1.6")
    assert reply == {"group": 1}, reply
    assert summary(1) == ("reopened", 2)
    check_rules_need_room()
    check_rule_is_removed()

    # With this limit, the list of rules is always more than a request may hold.
    server.kill()
    server.wait()
    server = start_server("60M")
    connection = connect()
    ask(f"AUTH {TOKEN}")
    check_rule_is_removed()
finally:
    server.kill()
