#!/usr/bin/env python3
# Sends the built server the requests that take the most memory, once its store is full.
import contextlib, itertools, shutil, string
from concurrent.futures import ThreadPoolExecutor
from harness import MAX_REPORT, TRY_LATER, compact, connect, fill, named, report, server, sign_in


# The runtime is more lenient with a connection that has held much memory before.
def ask_afresh(request):
    return sign_in(connect(timeout=120)).ask(request)


@contextlib.contextmanager
def empty_server(memory):
    shutil.rmtree("data", ignore_errors=True)
    with server(memory=memory):
        yield sign_in()


def small_stack(number):
    return [{"function": "price", "file": f"main.{number}.js"}]


def check_known_overflow(memory, may_refuse):
    stack = named(["walk"] * 49_000 + ["main"])
    with empty_server(memory) as client:
        assert client.land(report(stack, "1.0", "StackOverflowError")) == 1
        client.ask("FIX 1 1.5")
        fill()
        reply = ask_afresh(report(stack, "1.6", "StackOverflowError"))
        if may_refuse and reply == TRY_LATER:
            assert client.status_and_count(1) == ("fixed", 1)
        else:
            assert (reply, client.status_and_count(1)) == ({"group": 1}, ("reopened", 2))


def check_preview_of_every_group():
    with empty_server("128M"):
        confirmed = fill(small_stack, senders=32)
        found = ask_afresh('PREVIEW {"error":"TypeError","calls":["price (main.*.js)"]}')
        assert (found["variants"], found["reports"], found["groups"]) == (confirmed,) * 3
        assert [it["group"] for it in found["top"]] == list(range(1, 101))


def check_large_group_is_shown():
    with empty_server("64M") as client:
        frame = {"file": "y" * 200, "address": "z" * 200}
        frames = [{**frame, "function": f"g{depth}".ljust(200, "x")} for depth in range(50)]
        for variant in range(20):
            client.ask_all([report(named([f"std::f{variant}"]) + frames)] * 3)
        shown = client.ask("SHOW 1")
        fill()
        assert ask_afresh("SHOW 1") in [shown, TRY_LATER]


# ## Every kind of large request


def short_names():
    letters = string.ascii_letters + string.digits
    for size in [1, 2, 3]:
        yield from map("".join, itertools.product(letters, repeat=size))


# Returns as many of the frames as fit in a report.
def most_of(frames):
    stack, room = [], MAX_REPORT - 100
    for frame in frames:
        room -= len(compact(frame)) + 1
        if room < 0:
            return stack
        stack.append(frame)


def distinct_files():
    return ({"file": f"{name}.c"} for name in short_names())


# These have the most frames, the most calls, the most different ones, and the longest.
LARGEST_STACKS = [
    most_of(itertools.repeat({})),
    most_of(itertools.repeat({"file": ""})),
    most_of(itertools.repeat({"file": ".c"})),
    most_of(distinct_files()),
    most_of(frame for frame in distinct_files() for _ in range(2)),
    most_of(distinct_files())[:-1] + [{"file": "a.c"}],
    most_of({"function": name} for name in short_names()),
    named(["x" * (MAX_REPORT - 200)]),
]
LARGEST_REPORTS = [
    report(stack, "1.0", f"{error}{number}")
    for error in ["E", "StackOverflow"]
    for number, stack in enumerate(LARGEST_STACKS)
]


# JSON takes six bytes for each byte of the padding.
def padded(text, size):
    return text.ljust(size, "\1")


def widest_report(variant):
    frame = {"file": padded("", 200), "address": padded("", 200), "line": 2**62, "library": False}
    frames = [{**frame, "function": padded(f"g{depth}", 300)} for depth in range(50)]
    between = named(padded(f"v{variant}_{depth}", 300) for depth in range(50))
    return report(frames + between + frames[-1:], error=padded("", 1024))


# Gives the server groups whose pages are as large as any can be, and returns the reads of those.
def add_largest_pages(client):
    for variant in range(21):
        group = client.ask_all([widest_report(variant)] * 3)[0]["group"]
    for number in range(101):
        wide = report(named([padded(f"wide{number}", 300)]), "1-" + "a1" * 63, padded("", 1024))
        client.ask_all([wide] * 9)
    return [f"SHOW {group}", "LIST", "LIST open", 'PREVIEW {"error":"*","calls":["wide*"]}', "RULES"]


def total(client):
    return client.ask("LIST fixed")["total_reports"]


# Each request has to get its right answer or `try_later`, and just the confirmed reports count.
def check_all_are_answered(client, groups, reads, may_refuse, at_once=1):
    expected = list(zip(LARGEST_REPORTS, groups)) + list(reads.items())
    counted = total(client)
    with ThreadPoolExecutor(at_once) as pool:
        replies = list(pool.map(ask_afresh, [request for request, _ in expected]))
    for (request, right), reply in zip(expected, replies):
        is_right = without_total(reply) == without_total(right)
        assert is_right or (may_refuse and reply == TRY_LATER), (request[:60], str(reply)[:60])
    assert total(client) == counted + sum("group" in reply for reply in replies)


def without_total(reply):
    return {**reply, "total_reports": None}


def check_largest_requests(memory, may_refuse, lower_limits):
    with empty_server(memory) as client:
        groups = [client.ask(request) for request in LARGEST_REPORTS]
        reads = {request: client.ask(request) for request in add_largest_pages(client)}
        fill()
        check_all_are_answered(client, groups, reads, may_refuse)
        check_all_are_answered(client, groups, reads, may_refuse=True, at_once=32)

    # With these limits, the same data is more than the server would have let in.
    for limit in lower_limits:
        with server(memory=limit):
            client = sign_in()
            for at_once in [1, 32]:
                check_all_are_answered(client, groups, reads, may_refuse=True, at_once=at_once)


check_large_group_is_shown()
check_known_overflow("128M", may_refuse=False)
check_known_overflow("64M", may_refuse=True)
check_preview_of_every_group()
check_largest_requests("128M", may_refuse=False, lower_limits=["102M", "96M", "84M"])
check_largest_requests("64M", may_refuse=True, lower_limits=["60M"])
