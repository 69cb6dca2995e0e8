#!/usr/bin/env python3
# Runs the built server with real certificates and handshakes, which a scene only pretends to have.
import json, os, resource, socket, ssl, subprocess

PORT = int(os.environ["PORT"])
TOKEN = "a-token-that-is-only-for-tests"
COMMAND = [os.environ["PROGRAM"], "--listen", f"127.0.0.1:{PORT}", "--quota", "2"]
ENV = {**os.environ, "TOKENS": f"ann:{TOKEN}"}
MAX_FILES = 256


def make_certificate(name):
    subprocess.run(
        f"openssl req -x509 -newkey ec -pkeyopt ec_paramgen_curve:P-256 -nodes -subj /CN={name}"
        f" -addext subjectAltName=IP:127.0.0.1 -out {name}.pem -keyout {name}.key".split(),
        check=True,
        capture_output=True,
    )


def connect(address):
    return socket.create_connection(("127.0.0.1", PORT), 60, (address, 0))


def crash(function, size=0):
    report = {"error": "TypeError", "version": "1.0", "stack": [{"function": function}]}
    body = json.dumps(report).ljust(size)
    return f"REPORT {len(body)}\n{body}"


class Client:
    def __init__(self, address="127.0.0.1"):
        self.socket = trust.wrap_socket(connect(address), server_hostname="127.0.0.1")
        self.replies = self.socket.makefile("rb")

    def ask(self, request):
        self.socket.sendall(f"{request}\n".encode())
        return json.loads(self.replies.readline())


def read_to_end(connection):
    received = b""
    try:
        while chunk := connection.recv(4096):
            received += chunk
    except ConnectionResetError:
        pass
    return received


def total_reports():
    developer = Client()
    assert developer.ask(f"AUTH {TOKEN}") == {"developer": "ann"}
    return developer.ask("LIST")["total_reports"]


def check_quotas():
    with connect("127.0.0.4"), connect("127.0.0.5") as plain:
        plain.sendall(crash("e").encode())
        stranger = Client("127.0.0.2")
        replies = [stranger.ask(crash(function)) for function in "abc"]
        assert replies == [{"group": 1}, {"group": 2}, {"refused": "over_quota"}], replies
        assert Client("127.0.0.3").ask(crash("d")) == {"group": 3}
        assert b"{" not in read_to_end(plain)
        assert total_reports() == 3


def check_limits():
    assert Client().ask(crash("a", 1 << 20)) == {"group": 1}
    for line in [f"REPORT {(1 << 20) + 1}", "x" * 5000]:
        assert Client().ask(line) == {"refused": "too_large"}


# These are more than the server has room for. Those that it turns away get no plain text.
def check_stalled_handshakes():
    stalled = []
    for start in [b"", b"\x16\x03\x01"] * (MAX_FILES // 2):
        stalled.append(connect("127.0.0.4"))
        stalled[-1].sendall(start)
    assert Client().ask(crash("a")) == {"group": 1}
    assert not any(b"{" in read_to_end(connection) for connection in stalled)


def check_bad_settings():
    for options in [
        "--cert ours.pem",
        "--key ours.key",
        "--cert missing.pem --key ours.key",
        "--cert ours.pem --key missing.key",
        "--cert ours.pem --key theirs.key",
        "--cert ours.key --key ours.pem",
        "--cert . --key ours.key",
    ]:
        ended = subprocess.run(COMMAND + options.split(), env=ENV, capture_output=True, timeout=60)
        assert (ended.returncode, ended.stdout) == (2, b""), ended
        assert ended.stderr and b"listening" not in ended.stderr, ended


for name in ["ours", "theirs"]:
    make_certificate(name)
trust = ssl.create_default_context(cafile="ours.pem")
check_bad_settings()

server = subprocess.Popen(
    COMMAND + ["--cert", "ours.pem", "--key", "ours.key"],
    env=ENV,
    stdout=subprocess.PIPE,
    preexec_fn=lambda: resource.setrlimit(resource.RLIMIT_NOFILE, (MAX_FILES, MAX_FILES)),
)
try:
    assert server.stdout.readline().startswith(b"listening"), "the server didn't start"
    check_quotas()
    check_limits()
    check_stalled_handshakes()
finally:
    server.kill()
