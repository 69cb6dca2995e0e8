#!/usr/bin/env python3
# Fills the built server's memory with new crashes, and then sends it known ones. A scene can't do
# this, since its simulated shortage is so deep that the store refuses even a FIX.
import random
from harness import TRY_LATER, fill, large_stack, named, pattern, report, server, sign_in

# The releases are in order, and some take more room to save than others.
RELEASES = ["1.0", "1.4.12-beta.3", "1.5", "1.6.10-rc1+linux.x86-64", "2"]
FIX = RELEASES.index("1.5")
LARGE_GROUP = 10_000


# A crash, and the count and status that its group should have.
class Bug:
    def __init__(self, group, rng):
        self.group, self.reports, self.status = group, 0, "open"
        self.calls = [f"shop.Page{group}.step{i}" for i in range(rng.randint(1, 60))]

    def crash(self, client, rng):
        release = rng.randrange(len(RELEASES))
        calls = self.calls + self.calls[-1:] * rng.randrange(3)
        assert client.land(report(named(calls), RELEASES[release])) == self.group, self.group
        self.reports += 1
        if self.status == "fixed" and release >= FIX:
            self.status = "reopened"

    def fix(self, client):
        assert client.ask(f"FIX {self.group} {RELEASES[FIX]}")["status"] == "fixed"
        self.status = "fixed"


def draw_bugs(client, rng):
    bugs = [Bug(group, rng) for group in range(2, 200)]
    for bug in bugs:
        for _ in range(rng.randint(1, 3)):
            bug.crash(client, rng)
    return bugs


def check_bugs_carry_on(client, bugs, rng):
    for bug in rng.choices(bugs, k=600):
        if rng.random() < 0.3:
            bug.fix(client)
        else:
            bug.crash(client, rng)
        assert client.status_and_count(bug.group) == (bug.status, bug.reports), bug.group


# Reports each variant of the large group, and returns that group.
def land_large_group(client, version):
    stacks = (named([f"std::call{i}", "parse"]) for i in range(LARGE_GROUP))
    (group,) = {client.land(report(stack, version)) for stack in stacks}
    return group


# Saving this fix for each of the group's variants would take more memory than the server has left.
def check_large_group_is_fixed(client, group):
    fix = "1-" + "a1" * 63
    assert client.ask(f"FIX {group} {fix}")["status"] == "fixed"
    assert land_large_group(client, "1.5") == group
    assert client.status_and_count(group) == ("reopened", 2 * LARGE_GROUP)
    assert client.ask(f"UNFIX {group}")["status"] == "open"


# This uses up the room that's kept for known crashes.
def check_rules_need_room(client):
    for _ in range(500):
        reply = client.ask(f"RULE 1 {pattern(['?' * 4_000])}")
        if "refused" in reply:
            break
    assert reply == TRY_LATER, reply


def check_rule_is_removed(client):
    oldest, *others = client.ask("RULES")["rules"]
    assert client.ask(f"UNRULE {oldest['rule']}") == {"rules": others}


with server(memory="64M"):
    client = sign_in()
    checkout = named(f"shop.Checkout.step{i}" for i in range(50))
    assert client.land(report(checkout)) == 1
    client.ask("FIX 1 1.5")
    rng = random.Random(1)
    bugs = draw_bugs(client, rng)
    large_group = land_large_group(client, "1.0")

    # Large crashes take most of the room, and small ones take what's left.
    fill()
    fill(lambda number: large_stack(number, depth=1))

    check_large_group_is_fixed(client, large_group)
    check_bugs_carry_on(client, bugs, rng)
    assert client.land(report(checkout, "1.6")) == 1
    assert client.status_and_count(1) == ("reopened", 2)
    check_rules_need_room(client)
    check_rule_is_removed(client)

# With this limit, the list of rules is always more than a request may hold.
with server(memory="60M"):
    check_rule_is_removed(sign_in())
