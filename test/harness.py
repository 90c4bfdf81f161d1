# Starts the built server and calls it, for the checks in test/run.py and in slow/.
#
# The test runner sets PROGRAM and PORT. Without those, this runs what `stet build` wrote.
import json
import os
import smtplib
import subprocess
import tempfile
import time
import urllib.request

PROJECT = os.path.dirname(os.path.dirname(os.path.abspath(__file__)))
PROGRAM = os.path.abspath(os.environ.get("PROGRAM", os.path.join(PROJECT, "tmp", "main")))
LMTP_PORT = int(os.environ.get("PORT", 2424))
STAFF_PORT = LMTP_PORT + 1
TOKEN = "a-token-for-the-tests"
MAILBOX = "bounces@mag.example"


# Each check runs in an empty folder of its own, so none can rely on what another left.
def run(*checks):
    for check in checks:
        with tempfile.TemporaryDirectory() as folder:
            os.chdir(folder)
            began = time.monotonic()
            check()
            print(f"{check.__name__}: {time.monotonic() - began:.1f} s", flush=True)


# ## The server

# A `with` block starts the server, and checks at its end that it stops cleanly. The settings are
# environment variables.
class Server:
    def __init__(self, program=PROGRAM, data="data", lmtp_port=LMTP_PORT, staff_port=STAFF_PORT,
                 **settings):
        self.command = [program, "--listen", f"127.0.0.1:{lmtp_port}",
                        "--staff", f"127.0.0.1:{staff_port}", "--mailbox", MAILBOX, "--data", data]
        self.environment = {**os.environ, "STAFF_TOKENS": f"pat:{TOKEN}", **settings}

    def __enter__(self):
        self.start()
        return self

    def __exit__(self, failure, *_):
        try:
            assert failure or self.stop() == 0, "the server didn't stop cleanly"
        finally:
            self.kill()

    def start(self):
        self.process = subprocess.Popen(self.command, env=self.environment, stdout=subprocess.PIPE)
        for _ in ("LMTP", "HTTP"):
            assert self.process.stdout.readline(), "the server didn't start"

    # Returns the exit code of a server that shouldn't be able to start.
    def fail_to_start(self):
        return subprocess.run(self.command, env=self.environment, timeout=30).returncode

    # Returns the exit code.
    def stop(self, timeout=30):
        self.process.terminate()
        return self.process.wait(timeout)

    def kill(self):
        self.process.kill()
        self.process.wait()

    def kill_and_restart(self):
        self.kill()
        self.start()


# ## Staff

def staff(path, method="GET", body=None):
    request = urllib.request.Request(
        f"http://127.0.0.1:{STAFF_PORT}{path}", body, {"Authorization": f"Bearer {TOKEN}"},
        method=method)
    opener = urllib.request.build_opener(urllib.request.ProxyHandler({}))
    with opener.open(request, timeout=120) as reply:
        return reply.read()


def put_list(addresses):
    staff("/subscribers", "PUT", addresses)


def newest_reports():
    return json.loads(staff("/reports"))["reports"]


# Removes every report that it can, and returns how many.
def clear_out():
    return json.loads(staff("/reports?before=2100-01-01T00:00:00Z", "DELETE"))["removed"]


def history_page(query):
    began = time.monotonic()
    page = json.loads(staff(f"/history?{query}"))
    assert time.monotonic() - began < 1, f"{query} was slow"
    assert len(page["events"]) == 100 or "next" not in page
    return page


def whole_history(query):
    page = {"next": ""}
    while "next" in page:
        page = history_page(f"{query}&cursor={page['next']}")
        yield from page["events"]


# ## The mail system

# Returns a client that has sent LHLO.
def connect():
    client = smtplib.LMTP("127.0.0.1", LMTP_PORT, "mx.example", timeout=120)
    assert client.ehlo()[0] == 250
    return client


# Returns the codes of the final replies. The NOOP would find any reply too many.
def deliver_on(client, message, recipients=1):
    client.mail("")
    for _ in range(recipients):
        assert client.rcpt(MAILBOX)[0] == 250
    replies = [client.data(message)] + [client.getreply() for _ in range(recipients - 1)]
    assert client.noop() == (250, b"2.0.0 OK")
    return [code for code, _ in replies]


def deliver(message, recipients=1):
    with connect() as client:
        return deliver_on(client, message, recipients)


# ## Subscribers and their bounces

def address(number):
    return b"reader%012d@mail.example" % number


# Each line has 32 bytes.
def list_of(numbers):
    return b"".join(address(number) + b"\n" for number in numbers)


def failure(number, more_fields=b""):
    return (b"\r\nFinal-Recipient: rfc822; %s\r\nAction: failed\r\nStatus: 5.1.1\r\n%s"
            % (address(number), more_fields))


def delay(number, more_fields=b""):
    return failure(number, more_fields).replace(b"Action: failed", b"Action: delayed")


def report(entries):
    return (b"Content-Type: multipart/report; report-type=delivery-status; boundary=b\r\n\r\n"
            b"--b\r\nContent-Type: message/delivery-status\r\n\r\n"
            b"Reporting-MTA: dns; mx.example\r\n%s\r\n--b--\r\n" % entries)
