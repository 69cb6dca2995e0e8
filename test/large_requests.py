#!/usr/bin/env python3
# Sends the built server the requests that take the most memory, once its store is full.
import contextlib, itertools, json, os, shutil, socket, subprocess
from concurrent.futures import ThreadPoolExecutor

PORT = int(os.environ["PORT"])
TOKEN = "a-token-that-is-only-for-tests"
TRY_LATER = {"refused": "try_later"}


def compact(value):
    return json.dumps(value, separators=(",", ":"))


def report(stack, version="1.0", error="TypeError"):
    body = compact({"error": error, "version": version, "stack": stack})
    return f"REPORT {len(body)}\n{body}"


def named(calls):
    return [{"function": call} for call in calls]


class Client:
    def __init__(self):
        self.socket = socket.create_connection(("127.0.0.1", PORT), timeout=120)
        self.replies = self.socket.makefile("rb")
        assert self.ask(f"AUTH {TOKEN}") == {"developer": "ann"}

    def ask_all(self, requests):
        self.socket.sendall("".join(f"{request}\n" for request in requests).encode())
        return [json.loads(self.replies.readline()) for _ in requests]

    def ask(self, request):
        return self.ask_all([request])[0]

    def summary(self, group):
        summary = self.ask(f"SHOW {group}")["summary"]
        return summary["status"], summary["reports"]


# The runtime is more lenient with a connection that has held much memory before.
def ask_afresh(request):
    return Client().ask(request)


@contextlib.contextmanager
def server_with(memory, keeps_data=False):
    if not keeps_data:
        shutil.rmtree("data", ignore_errors=True)
    server = subprocess.Popen(
        [os.environ["PROGRAM"], "--listen", f"127.0.0.1:{PORT}", "--quota", "1000000"],
        env={**os.environ, "TOKENS": f"ann:{TOKEN}", "STET_MEMORY": memory},
        stdout=subprocess.PIPE,
    )
    try:
        assert server.stdout.readline().startswith(b"listening"), "the server didn't start"
        yield Client()
    finally:
        server.kill()
        server.wait()


def large_stack(number):
    return named(f"f{number}_{depth}".ljust(300, "x") for depth in range(50))


def small_stack(number):
    return [{"function": "price", "file": f"main.{number}.js"}]


# Sends new crashes until 200 in a row are refused, and returns how many were confirmed. Several
# senders are quicker, since their reports are saved together.
def fill(stack_for, senders=1):
    def send_from(first):
        client, numbers, confirmed = Client(), itertools.count(first, senders), 0
        while True:
            replies = client.ask_all([report(stack_for(next(numbers))) for _ in range(200)])
            assert all(reply == TRY_LATER or "group" in reply for reply in replies), replies
            confirmed += 200 - replies.count(TRY_LATER)
            if replies.count(TRY_LATER) == 200:
                return confirmed

    with ThreadPoolExecutor(senders) as pool:
        return sum(pool.map(send_from, range(senders)))


def check_known_overflow(memory, may_refuse):
    stack = named(["walk"] * 49_000 + ["main"])
    with server_with(memory) as client:
        assert client.ask(report(stack, "1.0", "StackOverflowError")) == {"group": 1}
        client.ask("FIX 1 1.5")
        fill(large_stack)
        reply = ask_afresh(report(stack, "1.6", "StackOverflowError"))
        if may_refuse and reply == TRY_LATER:
            assert client.summary(1) == ("fixed", 1)
        else:
            assert (reply, client.summary(1)) == ({"group": 1}, ("reopened", 2))


def check_preview_of_every_group():
    with server_with("128M"):
        confirmed = fill(small_stack, senders=32)
        found = ask_afresh('PREVIEW {"error":"TypeError","calls":["price (main.*.js)"]}')
        assert (found["variants"], found["reports"], found["groups"]) == (confirmed,) * 3
        assert [it["group"] for it in found["top"]] == list(range(1, 101))


def check_large_group_is_shown():
    with server_with("64M") as client:
        frame = {"file": "y" * 200, "address": "z" * 200}
        frames = [{**frame, "function": f"g{depth}".ljust(200, "x")} for depth in range(50)]
        for variant in range(20):
            client.ask_all([report(named([f"std::f{variant}"]) + frames)] * 3)
        shown = client.ask("SHOW 1")
        fill(large_stack)
        assert ask_afresh("SHOW 1") in [shown, TRY_LATER]


check_large_group_is_shown()
check_known_overflow("128M", may_refuse=False)
check_known_overflow("64M", may_refuse=True)
check_preview_of_every_group()
