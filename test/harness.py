# What the scripts share: running the built server, talking to it, and filling its store.
# This has no "#!" line, so it isn't run as a script itself.
import contextlib, itertools, json, os, socket, subprocess
from concurrent.futures import ThreadPoolExecutor

PORT = int(os.environ["PORT"])
TOKEN = "a-token-that-is-only-for-tests"
MAX_REPORT = 1 << 20
TRY_LATER = {"refused": "try_later"}

# ## The server

COMMAND = [os.environ["PROGRAM"], "--listen", f"127.0.0.1:{PORT}"]
ENV = {**os.environ, "TOKENS": f"ann:{TOKEN}"}


# Runs the server until the block ends, and then kills it. Its data stays for the next one.
@contextlib.contextmanager
def server(*options, quota=1_000_000, memory=None, preexec_fn=None):
    process = subprocess.Popen(
        [*COMMAND, "--quota", str(quota), *options],
        env={**ENV, "STET_MEMORY": memory} if memory else ENV,
        stdout=subprocess.PIPE,
        preexec_fn=preexec_fn,
    )
    try:
        assert process.stdout.readline().startswith(b"listening"), "the server didn't start"
        yield process
    finally:
        process.kill()
        process.wait()


# ## Requests, as text


def compact(value):
    return json.dumps(value, separators=(",", ":"))


def named(calls):
    return [{"function": call} for call in calls]


# The body is padded with spaces to `size`.
def report(stack, version="1.0", error="TypeError", size=0):
    body = compact({"error": error, "version": version, "stack": stack}).ljust(size)
    return f"REPORT {len(body)}\n{body}"


def pattern(calls, error="TypeError"):
    return compact({"error": error, "calls": calls})


# ## Clients


def connect(address="127.0.0.1", timeout=60):
    return socket.create_connection(("127.0.0.1", PORT), timeout, source_address=(address, 0))


class Client:
    def __init__(self, connection=None):
        self.connection = connection or connect()
        self.replies = self.connection.makefile("rb")

    # Sends the requests together, and returns their replies.
    def ask_all(self, requests):
        self.connection.sendall("".join(f"{request}\n" for request in requests).encode())
        return [json.loads(self.replies.readline()) for _ in requests]

    def ask(self, request):
        return self.ask_all([request])[0]

    # Sends a report, which has to be accepted, and returns the group that it landed in.
    def land(self, request):
        reply = self.ask(request)
        assert list(reply) == ["group"], (request[:80], reply)
        return reply["group"]

    def status_and_count(self, group):
        summary = self.ask(f"SHOW {group}")["summary"]
        return summary["status"], summary["reports"]


def sign_in(connection=None):
    client = Client(connection)
    assert client.ask(f"AUTH {TOKEN}") == {"developer": "ann"}
    return client


# ## A full store


def large_stack(number, depth=50):
    return named(f"f{depth}_{number}_{at}".ljust(300, "x") for at in range(depth))


# Sends new crashes until 200 in a row are refused, and returns how many were confirmed. A first
# refusal isn't the end, since the store gives some memory back as it tidies up. Several senders are
# quicker, since their reports are saved together.
def fill(stack_for=large_stack, senders=1):
    def send_from(first):
        client, numbers, confirmed = Client(), itertools.count(first, senders), 0
        for _ in range(100):
            replies = client.ask_all([report(stack_for(next(numbers))) for _ in range(200)])
            assert all(reply == TRY_LATER or "group" in reply for reply in replies), replies
            confirmed += 200 - replies.count(TRY_LATER)
            if replies.count(TRY_LATER) == 200:
                return confirmed
        raise AssertionError("the store never filled")

    with ThreadPoolExecutor(senders) as pool:
        return sum(pool.map(send_from, range(senders)))
