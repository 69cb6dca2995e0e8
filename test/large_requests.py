#!/usr/bin/env python3
# Sends the built server the requests that take the most memory, once its store is full.
import contextlib, itertools, json, os, shutil, socket, string, subprocess
from concurrent.futures import ThreadPoolExecutor

PORT = int(os.environ["PORT"])
TOKEN = "a-token-that-is-only-for-tests"
MAX_REPORT = 1 << 20
TRY_LATER = {"refused": "try_later"}


def compact(value):
    return json.dumps(value, separators=(",", ":"))


def report(stack, version="1.0", error="TypeError"):
    body = compact({"error": error, "version": version, "stack": stack})
    return f"REPORT {len(body)}\n{body}"


def named(calls):
    return [{"function": call} for call in calls]


class Client:
    def __init__(self):
        self.socket = socket.create_connection(("127.0.0.1", PORT), timeout=120)
        self.replies = self.socket.makefile("rb")
        assert self.ask(f"AUTH {TOKEN}") == {"developer": "ann"}

    def ask_all(self, requests):
        self.socket.sendall("".join(f"{request}\n" for request in requests).encode())
        return [json.loads(self.replies.readline()) for _ in requests]

    def ask(self, request):
        return self.ask_all([request])[0]

    def summary(self, group):
        summary = self.ask(f"SHOW {group}")["summary"]
        return summary["status"], summary["reports"]


# The runtime is more lenient with a connection that has held much memory before.
def ask_afresh(request):
    return Client().ask(request)


@contextlib.contextmanager
def server_with(memory, keeps_data=False):
    if not keeps_data:
        shutil.rmtree("data", ignore_errors=True)
    server = subprocess.Popen(
        [os.environ["PROGRAM"], "--listen", f"127.0.0.1:{PORT}", "--quota", "1000000"],
        env={**os.environ, "TOKENS": f"ann:{TOKEN}", "STET_MEMORY": memory},
        stdout=subprocess.PIPE,
    )
    try:
        assert server.stdout.readline().startswith(b"listening"), "the server didn't start"
        yield Client()
    finally:
        server.kill()
        server.wait()


def large_stack(number):
    return named(f"f{number}_{depth}".ljust(300, "x") for depth in range(50))


def small_stack(number):
    return [{"function": "price", "file": f"main.{number}.js"}]


# Sends new crashes until 200 in a row are refused, and returns how many were confirmed. Several
# senders are quicker, since their reports are saved together.
def fill(stack_for, senders=1):
    def send_from(first):
        client, numbers, confirmed = Client(), itertools.count(first, senders), 0
        while True:
            replies = client.ask_all([report(stack_for(next(numbers))) for _ in range(200)])
            assert all(reply == TRY_LATER or "group" in reply for reply in replies), replies
            confirmed += 200 - replies.count(TRY_LATER)
            if replies.count(TRY_LATER) == 200:
                return confirmed

    with ThreadPoolExecutor(senders) as pool:
        return sum(pool.map(send_from, range(senders)))


def check_known_overflow(memory, may_refuse):
    stack = named(["walk"] * 49_000 + ["main"])
    with server_with(memory) as client:
        assert client.ask(report(stack, "1.0", "StackOverflowError")) == {"group": 1}
        client.ask("FIX 1 1.5")
        fill(large_stack)
        reply = ask_afresh(report(stack, "1.6", "StackOverflowError"))
        if may_refuse and reply == TRY_LATER:
            assert client.summary(1) == ("fixed", 1)
        else:
            assert (reply, client.summary(1)) == ({"group": 1}, ("reopened", 2))


def check_preview_of_every_group():
    with server_with("128M"):
        confirmed = fill(small_stack, senders=32)
        found = ask_afresh('PREVIEW {"error":"TypeError","calls":["price (main.*.js)"]}')
        assert (found["variants"], found["reports"], found["groups"]) == (confirmed,) * 3
        assert [it["group"] for it in found["top"]] == list(range(1, 101))


def check_large_group_is_shown():
    with server_with("64M") as client:
        frame = {"file": "y" * 200, "address": "z" * 200}
        frames = [{**frame, "function": f"g{depth}".ljust(200, "x")} for depth in range(50)]
        for variant in range(20):
            client.ask_all([report(named([f"std::f{variant}"]) + frames)] * 3)
        shown = client.ask("SHOW 1")
        fill(large_stack)
        assert ask_afresh("SHOW 1") in [shown, TRY_LATER]


# ## Every kind of large request


def short_names():
    letters = string.ascii_letters + string.digits
    for size in [1, 2, 3]:
        yield from map("".join, itertools.product(letters, repeat=size))


# Returns as many of the frames as fit in a report.
def most_of(frames):
    stack, room = [], MAX_REPORT - 100
    for frame in frames:
        room -= len(compact(frame)) + 1
        if room < 0:
            return stack
        stack.append(frame)


def distinct_files():
    return ({"file": f"{name}.c"} for name in short_names())


# These have the most frames, the most calls, the most different ones, and the longest.
LARGEST_STACKS = [
    most_of(itertools.repeat({})),
    most_of(itertools.repeat({"file": ""})),
    most_of(itertools.repeat({"file": ".c"})),
    most_of(distinct_files()),
    most_of(frame for frame in distinct_files() for _ in range(2)),
    most_of(distinct_files())[:-1] + [{"file": "a.c"}],
    most_of({"function": name} for name in short_names()),
    named(["x" * (MAX_REPORT - 200)]),
]
LARGEST_REPORTS = [
    report(stack, "1.0", f"{error}{number}")
    for error in ["E", "StackOverflow"]
    for number, stack in enumerate(LARGEST_STACKS)
]


# JSON takes six bytes for each byte of the padding.
def padded(text, size):
    return text.ljust(size, "\1")


def widest_report(variant):
    frame = {"file": padded("", 200), "address": padded("", 200), "line": 2**62, "library": False}
    frames = [{**frame, "function": padded(f"g{depth}", 300)} for depth in range(50)]
    between = named(padded(f"v{variant}_{depth}", 300) for depth in range(50))
    return report(frames + between + frames[-1:], error=padded("", 1024))


# Gives the server groups whose pages are as large as any can be, and returns the reads of those.
def add_largest_pages(client):
    for variant in range(21):
        group = client.ask_all([widest_report(variant)] * 3)[0]["group"]
    for number in range(101):
        wide = report(named([padded(f"wide{number}", 300)]), "1-" + "a1" * 63, padded("", 1024))
        client.ask_all([wide] * 9)
    return [f"SHOW {group}", "LIST", "LIST open", 'PREVIEW {"error":"*","calls":["wide*"]}', "RULES"]


def total(client):
    return client.ask("LIST fixed")["total_reports"]


# Each request has to get its right answer or `try_later`, and just the confirmed reports count.
def check_all_are_answered(client, groups, reads, may_refuse, at_once=1):
    expected = list(zip(LARGEST_REPORTS, groups)) + list(reads.items())
    counted = total(client)
    with ThreadPoolExecutor(at_once) as pool:
        replies = list(pool.map(ask_afresh, [request for request, _ in expected]))
    for (request, right), reply in zip(expected, replies):
        is_right = without_total(reply) == without_total(right)
        assert is_right or (may_refuse and reply == TRY_LATER), (request[:60], str(reply)[:60])
    assert total(client) == counted + sum("group" in reply for reply in replies)


def without_total(reply):
    return {**reply, "total_reports": None}


def check_largest_requests(memory, may_refuse, lower_limits):
    with server_with(memory) as client:
        groups = [client.ask(request) for request in LARGEST_REPORTS]
        reads = {request: client.ask(request) for request in add_largest_pages(client)}
        fill(large_stack)
        check_all_are_answered(client, groups, reads, may_refuse)
        check_all_are_answered(client, groups, reads, may_refuse=True, at_once=32)

    # With these limits, the same data is more than the server would have let in.
    for limit in lower_limits:
        with server_with(limit, keeps_data=True) as client:
            for at_once in [1, 32]:
                check_all_are_answered(client, groups, reads, may_refuse=True, at_once=at_once)


check_large_group_is_shown()
check_known_overflow("128M", may_refuse=False)
check_known_overflow("64M", may_refuse=True)
check_preview_of_every_group()
check_largest_requests("128M", may_refuse=False, lower_limits=["102M", "96M", "84M"])
check_largest_requests("64M", may_refuse=True, lower_limits=["60M"])
