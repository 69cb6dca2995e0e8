#!/usr/bin/env python3
# Runs the built server with real certificates and handshakes, which a scene only pretends to have.
import resource, ssl, subprocess
from harness import COMMAND, ENV, MAX_REPORT, Client, connect, named, report, server, sign_in

MAX_FILES = 256


def make_certificate(name):
    subprocess.run(
        f"openssl req -x509 -newkey ec -pkeyopt ec_paramgen_curve:P-256 -nodes -subj /CN={name}"
        f" -addext subjectAltName=IP:127.0.0.1 -out {name}.pem -keyout {name}.key".split(),
        check=True,
        capture_output=True,
    )


def connect_securely(address="127.0.0.1"):
    trust = ssl.create_default_context(cafile="ours.pem")
    return trust.wrap_socket(connect(address), server_hostname="127.0.0.1")


def limit_files():
    resource.setrlimit(resource.RLIMIT_NOFILE, (MAX_FILES, MAX_FILES))


def read_to_end(connection):
    received = b""
    try:
        while chunk := connection.recv(4096):
            received += chunk
    except ConnectionResetError:
        pass
    return received


def check_quotas():
    with connect("127.0.0.4"), connect("127.0.0.5") as plain:
        plain.sendall(report(named(["e"])).encode())
        stranger = Client(connect_securely("127.0.0.2"))
        replies = [stranger.ask(report(named([function]))) for function in "abc"]
        assert replies == [{"group": 1}, {"group": 2}, {"refused": "over_quota"}], replies
        assert Client(connect_securely("127.0.0.3")).land(report(named(["d"]))) == 3
        assert b"{" not in read_to_end(plain)
        assert sign_in(connect_securely()).ask("LIST")["total_reports"] == 3


def check_limits():
    assert Client(connect_securely()).land(report(named(["a"]), size=MAX_REPORT)) == 1
    for line in [f"REPORT {MAX_REPORT + 1}", "x" * 5000]:
        assert Client(connect_securely()).ask(line) == {"refused": "too_large"}


# These are more than the server has room for. Those that it turns away get no plain text.
def check_stalled_handshakes():
    stalled = []
    for start in [b"", b"\x16\x03\x01"] * (MAX_FILES // 2):
        stalled.append(connect("127.0.0.4"))
        stalled[-1].sendall(start)
    assert Client(connect_securely()).land(report(named(["a"]))) == 1
    assert not any(b"{" in read_to_end(connection) for connection in stalled)


def check_bad_settings():
    for options in [
        "--cert ours.pem",
        "--key ours.key",
        "--cert missing.pem --key ours.key",
        "--cert ours.pem --key missing.key",
        "--cert ours.pem --key theirs.key",
        "--cert ours.key --key ours.pem",
        "--cert . --key ours.key",
    ]:
        ended = subprocess.run(COMMAND + options.split(), env=ENV, capture_output=True, timeout=60)
        assert (ended.returncode, ended.stdout) == (2, b""), ended
        assert ended.stderr and b"listening" not in ended.stderr, ended


for name in ["ours", "theirs"]:
    make_certificate(name)
check_bad_settings()

with server("--cert", "ours.pem", "--key", "ours.key", quota=2, preexec_fn=limit_files):
    check_quotas()
    check_limits()
    check_stalled_handshakes()
