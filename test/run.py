#!/usr/bin/env python3
# Checks the built server for what a simulation can't show: someone else's LMTP client, a real kill,
# many clients, and the largest inputs. The test runner sets PROGRAM and PORT.
import concurrent.futures
import json
import os
import smtplib
import socket
import subprocess
import time
import urllib.request

LMTP_PORT = int(os.environ["PORT"])
STAFF_PORT = LMTP_PORT + 1
TOKEN = "a-token-for-the-tests"
MAILBOX = "bounces@mag.example"
MAX_MESSAGE = 10 << 20
MAX_HEADER = 1 << 20
MAX_LIST = 32 << 20

server = None


def start_server(**settings):
    global server
    server = subprocess.Popen(
        [os.environ["PROGRAM"], "--listen", f"127.0.0.1:{LMTP_PORT}",
         "--staff", f"127.0.0.1:{STAFF_PORT}", "--mailbox", MAILBOX],
        env={**os.environ, "STAFF_TOKENS": f"pat:{TOKEN}", **settings}, stdout=subprocess.PIPE)
    for _ in ("LMTP", "HTTP"):
        assert server.stdout.readline(), "the server didn't start"


def kill_and_restart(**settings):
    server.kill()
    server.wait()
    start_server(**settings)


def staff(path, method="GET", body=None):
    request = urllib.request.Request(
        f"http://127.0.0.1:{STAFF_PORT}{path}", body, {"Authorization": f"Bearer {TOKEN}"},
        method=method)
    with urllib.request.build_opener(urllib.request.ProxyHandler({})).open(request, timeout=120) as reply:
        return reply.read()


def newest_report():
    return json.loads(staff("/reports"))["reports"][0]


def clear_out(before="2100-01-01T00:00:00Z"):
    return json.loads(staff(f"/reports?before={before}", "DELETE"))["removed"]


def history_page(query):
    began = time.monotonic()
    page = json.loads(staff(f"/history?{query}"))
    assert time.monotonic() - began < 1, f"{query} was slow"
    assert len(page["events"]) == 100 or "next" not in page
    return page


def whole_history(query):
    page = {"next": ""}
    while "next" in page:
        page = history_page(f"{query}&cursor={page['next']}")
        yield from page["events"]


# Returns the codes of the final replies. The NOOP would find any reply too many.
def deliver(message, recipients=1):
    with smtplib.LMTP("127.0.0.1", LMTP_PORT, "mx.example", timeout=120) as client:
        client.ehlo()
        client.mail("")
        for _ in range(recipients):
            assert client.rcpt(MAILBOX)[0] == 250
        replies = [client.data(message)] + [client.getreply() for _ in range(recipients - 1)]
        assert client.noop() == (250, b"2.0.0 OK")
        return [code for code, _ in replies]


def address(number):
    return b"reader%012d@mail.example\n" % number  # 32 bytes


def failure(number, extra=b""):
    return (b"\r\nFinal-Recipient: rfc822; %s\r\nAction: failed\r\nStatus: 5.1.1\r\n%s"
            % (address(number).strip(), extra))


def report(entries):
    return (b"Content-Type: multipart/report; report-type=delivery-status; boundary=b\r\n\r\n"
            b"--b\r\nContent-Type: message/delivery-status\r\n\r\n"
            b"Reporting-MTA: dns; mx.example\r\n%s\r\n--b--\r\n" % entries)


def confirmed_reports_from_many_clients_survive_a_kill():
    staff("/subscribers", "PUT", b"".join(address(n) for n in range(201)))
    with concurrent.futures.ThreadPoolExecutor(10) as pool:
        replies = list(pool.map(lambda n: deliver(report(failure(n)), 2), range(200)))
    assert replies == [[250, 250]] * 200
    kill_and_restart()
    assert staff("/mailing-list") == address(200)
    assert sorted(event["address"].encode() for event in whole_history("outcome=suspended")) == [
        address(n).strip() for n in range(200)]


def a_post_from_a_web_page_delivers_nothing():
    commands = (b"LHLO x\r\nMAIL FROM:<>\r\nRCPT TO:<%s>\r\nDATA\r\n%s.\r\nQUIT\r\n"
                % (MAILBOX.encode(), report(failure(200))))
    for path in (b"/", b"/" + b"a" * 200_000):
        with socket.create_connection(("127.0.0.1", LMTP_PORT), timeout=30) as page:
            try:
                page.sendall(b"POST %s HTTP/1.1\r\nHost: a\r\n\r\n%s" % (path, commands))
                while page.recv(4096):
                    pass
            except ConnectionError:
                pass  # The server may reset the connection before it has read everything.
    assert staff("/mailing-list") == address(200)


def the_largest_message_is_saved_and_a_larger_one_is_refused():
    for line in (b"." * 62 + b"\r\n", b"." * (MAX_MESSAGE - 2) + b"\r\n"):
        largest = line * (MAX_MESSAGE // len(line))
        assert deliver(largest, 1000) == [250] * 1000
        assert deliver(b"x" + largest, 3) == [552] * 3
        assert staff("/reports/" + newest_report()["id"]) == largest


def a_bare_lf_ends_no_line_in_a_message_that_is_skipped():
    with smtplib.LMTP("127.0.0.1", LMTP_PORT, "mx.example", timeout=120) as client:
        client.ehlo()
        client.mail("")
        client.rcpt(MAILBOX)
        assert client.docmd("DATA")[0] == 354
        client.send(b"x" * 2 * MAX_MESSAGE + b"\n.\r\nQUIT\r\nxx\n.\r\nQUIT\r\n.\r\n")
        assert client.getreply()[0] == 552
        assert client.noop()[0] == 250


def large_and_odd_reports_are_answered():
    room = MAX_MESSAGE - 1000
    for message in (
        report(b"\r\n" * (room // 2)),
        report(b"a:\r\n" * (room // 4)),
        report(b"\r\nStatus: " + b"(" * room),
        report(b"\r\n--b\r\n" * (room // 7)),
        report(failure(200)) + b"--b\r\n" * (room // 5),
    ):
        assert deliver(message) == [250]
        assert "unreadable" in newest_report()


def the_largest_original_recipient_and_untyped_header_are_read():
    staff("/subscribers", "PUT", address(300) + address(301) + address(302))
    forwarded = failure(302, b"Original-Recipient: rfc822; %s\r\n" % address(300).strip())
    ignored = b"Original-Recipient: rfc822; a%s\r\n" % (b"\xff" * (MAX_MESSAGE - 1000))
    assert deliver(report(forwarded + failure(300, ignored))) == [250]
    assert deliver(report(failure(302, ignored.replace(b"; a", b"; a@")))) == [250]
    assert "unreadable" not in newest_report()
    parameters = b";" * (MAX_HEADER - 1000)
    assert deliver(report(failure(301)).replace(b"report-type=delivery-status", parameters)) == [250]
    assert staff("/mailing-list") == address(302)


# Each entry has two of the longest addresses, and a diagnostic that's the longest once it's read.
def the_largest_reports_are_saved_together_in_768_mib():
    def largest(first):
        return report(b"".join(
            b"\r\nFinal-Recipient: rfc822; %0241d@mail.example\r\nAction: failed\r\nStatus: 5.1.1\r\n"
            b"Original-Recipient: rfc822; %0241d@else.example\r\nDiagnostic-Code: %s\r\n"
            % (n, n, b"\xff" * 400) for n in range(first, first + 10_000)))

    kill_and_restart(STET_MEMORY="768M")
    with concurrent.futures.ThreadPoolExecutor(4) as pool:
        replies = list(pool.map(deliver, [largest(n * 10_000) for n in range(4)]))
    assert replies == [[250]] * 4
    kill_and_restart()
    events = whole_history("outcome=forwarded")
    assert sum(len(event["address"]) == 254 for event in events) == 40_000


# Together these messages are larger than the memory. The reports behind suspensions stay.
def the_largest_messages_are_cleared_out_in_768_mib():
    kill_and_restart(STET_MEMORY="768M")
    clear_out()
    kept = staff("/reports")
    for n in range(80):
        assert deliver((b"%d" % n).ljust(MAX_MESSAGE - 2) + b"\r\n") == [250]
    assert clear_out() == 80
    kill_and_restart()
    assert staff("/reports") == kept


def the_largest_list_and_report_work():
    addresses = [address(n) for n in range(1000, 1000 + MAX_LIST // 32)]
    staff("/subscribers", "PUT", b"".join(addresses).replace(b"reader", b"former"))
    staff("/subscribers", "PUT", b"".join(addresses))
    diagnostic = b"Diagnostic-Code: smtp; " + b"\xff" * 920 + b"\r\n"
    assert deliver(report(b"".join(failure(n, diagnostic) for n in range(1000, 11_000)))) == [250]
    assert staff("/mailing-list") == b"".join(addresses[10_000:])


def run(*checks):
    try:
        start_server()
        for check in checks:
            began = time.monotonic()
            check()
            print(f"{check.__name__}: {time.monotonic() - began:.1f} s", flush=True)
        server.terminate()
        assert server.wait(30) == 0, "the server didn't stop cleanly"
    finally:
        if server:
            server.kill()


if __name__ == "__main__":
    run(
        confirmed_reports_from_many_clients_survive_a_kill,
        a_post_from_a_web_page_delivers_nothing,
        the_largest_message_is_saved_and_a_larger_one_is_refused,
        a_bare_lf_ends_no_line_in_a_message_that_is_skipped,
        large_and_odd_reports_are_answered,
        the_largest_original_recipient_and_untyped_header_are_read,
        the_largest_reports_are_saved_together_in_768_mib,
        the_largest_messages_are_cleared_out_in_768_mib,
        the_largest_list_and_report_work,
    )
