#!/usr/bin/env python3
# Checks the built server for what a simulation can't show: someone else's LMTP client, a real kill,
# a second process, many clients, limited memory and the largest inputs.
import concurrent.futures
import contextlib
import os
import smtplib
import socket

from harness import (
    LMTP_PORT, MAILBOX, Server, address, clear_out, connect, deliver, deliver_on, failure, list_of,
    newest_reports, put_list, report, run, staff, whole_history)

MAX_MESSAGE = 10 << 20
MAX_HEADER = 1 << 20
MAX_LIST = 32 << 20
ANN_AND_BO = b"ann@example.com\nbo@example.com\n"


# ## Starting

def with_data_there_the_server_starts_only_on_its_own_folder():
    with Server():
        put_list(ANN_AND_BO)
    assert Server(data="missing", DATA_THERE="1").fail_to_start() == 2
    assert not os.path.exists("missing")
    with Server(DATA_THERE="1"):
        assert staff("/mailing-list") == ANN_AND_BO


def a_second_server_can_share_neither_the_data_nor_the_lmtp_port():
    with Server():
        put_list(ANN_AND_BO)
        assert Server(lmtp_port=LMTP_PORT + 2, staff_port=LMTP_PORT + 3).fail_to_start() == 3
        assert Server(data="other", staff_port=LMTP_PORT + 3).fail_to_start() == 1
        assert staff("/mailing-list") == ANN_AND_BO


# ## Clients

def confirmed_reports_from_many_clients_survive_a_kill():
    with Server() as server:
        put_list(list_of(range(201)))
        with concurrent.futures.ThreadPoolExecutor(10) as pool:
            replies = list(pool.map(lambda n: deliver(report(failure(n)), 2), range(200)))
        assert replies == [[250, 250]] * 200
        server.kill_and_restart()
        assert staff("/mailing-list") == list_of([200])
        suspended = [event["address"].encode() for event in whole_history("outcome=suspended")]
        assert sorted(suspended) == [address(n) for n in range(200)]


def a_client_more_than_the_memory_allows_is_put_off_and_the_others_are_served():
    for memory, allowed in (("768M", 9), ("2G", 25)):
        with Server(data=memory, STET_MEMORY=memory):
            put_list(ANN_AND_BO)
            clients = [connect() for _ in range(allowed)]
            with contextlib.closing(smtplib.LMTP(timeout=30)) as one_more:
                greeting = one_more.connect("127.0.0.1", LMTP_PORT)
            assert greeting == (421, b"4.3.2 Too busy, try again later")
            for n, client in enumerate(clients):
                assert deliver_on(client, b"%d\r\n" % n) == [250]
                client.quit()


def a_post_from_a_web_page_delivers_nothing():
    commands = (b"LHLO x\r\nMAIL FROM:<>\r\nRCPT TO:<%s>\r\nDATA\r\n%s.\r\nQUIT\r\n"
                % (MAILBOX.encode(), report(failure(1))))
    with Server():
        put_list(list_of([1]))
        for path in (b"/", b"/" + b"a" * 200_000):
            with socket.create_connection(("127.0.0.1", LMTP_PORT), timeout=30) as page:
                try:
                    page.sendall(b"POST %s HTTP/1.1\r\nHost: a\r\n\r\n%s" % (path, commands))
                    while page.recv(4096):
                        pass
                except ConnectionError:
                    pass  # The server may reset the connection before it has read everything.
        assert staff("/mailing-list") == list_of([1])


# ## The largest inputs

def the_largest_message_is_saved_and_a_larger_one_is_refused():
    with Server():
        for line in (b"." * 62 + b"\r\n", b"." * (MAX_MESSAGE - 2) + b"\r\n"):
            largest = line * (MAX_MESSAGE // len(line))
            assert deliver(largest, 1000) == [250] * 1000
            assert deliver(b"x" + largest, 3) == [552] * 3
            assert staff("/reports/" + newest_reports()[0]["id"]) == largest


def a_bare_lf_ends_no_line_in_a_message_that_is_skipped():
    with Server(), connect() as client:
        client.mail("")
        client.rcpt(MAILBOX)
        assert client.docmd("DATA")[0] == 354
        client.send(b"x" * 2 * MAX_MESSAGE + b"\n.\r\nQUIT\r\nxx\n.\r\nQUIT\r\n.\r\n")
        assert client.getreply()[0] == 552
        assert client.noop()[0] == 250


def large_and_odd_reports_are_answered():
    room = MAX_MESSAGE - 1000
    with Server():
        put_list(list_of([1]))
        for message in (
            report(b"\r\n" * (room // 2)),
            report(b"a:\r\n" * (room // 4)),
            report(b"\r\nStatus: " + b"(" * room),
            report(b"\r\n--b\r\n" * (room // 7)),
            report(failure(1)) + b"--b\r\n" * (room // 5),
        ):
            assert deliver(message) == [250]
            assert "unreadable" in newest_reports()[0]
        assert staff("/mailing-list") == list_of([1])


def the_largest_original_recipient_and_untyped_header_are_read():
    with Server():
        put_list(list_of([1, 2, 3]))
        forwarded = failure(3, b"Original-Recipient: rfc822; %s\r\n" % address(1))
        ignored = b"Original-Recipient: rfc822; a%s\r\n" % (b"\xff" * (MAX_MESSAGE - 1000))
        assert deliver(report(forwarded + failure(1, ignored))) == [250]
        assert deliver(report(failure(3, ignored.replace(b"; a", b"; a@")))) == [250]
        assert "unreadable" not in newest_reports()[0]
        parameters = b";" * (MAX_HEADER - 1000)
        untyped = report(failure(2)).replace(b"report-type=delivery-status", parameters)
        assert deliver(untyped) == [250]
        assert staff("/mailing-list") == list_of([3])


# Each entry has two of the longest addresses, and a diagnostic that's the longest once it's read.
def the_largest_reports_are_saved_together_and_cleared_out_in_768_mib():
    def largest(first):
        return report(b"".join(
            b"\r\nFinal-Recipient: rfc822; %0241d@mail.example\r\nAction: failed\r\nStatus: 5.1.1\r\n"
            b"Original-Recipient: rfc822; %0241d@else.example\r\nDiagnostic-Code: %s\r\n"
            % (n, n, b"\xff" * 400) for n in range(first, first + 10_000)))

    with Server(STET_MEMORY="768M") as server:
        with concurrent.futures.ThreadPoolExecutor(4) as pool:
            replies = list(pool.map(deliver, [largest(n * 10_000) for n in range(4)]))
        assert replies == [[250]] * 4
        server.kill_and_restart()
        events = whole_history("outcome=forwarded")
        assert sum(len(event["address"]) == 254 for event in events) == 40_000
        assert clear_out() == 4


# Together these messages are larger than the memory. The reports behind suspensions stay.
def the_largest_messages_are_cleared_out_in_768_mib():
    with Server(STET_MEMORY="768M") as server:
        put_list(list_of(range(200)))
        for n in range(200):
            assert deliver(report(failure(n))) == [250]
        kept = staff("/reports")
        for n in range(80):
            assert deliver((b"%d" % n).ljust(MAX_MESSAGE - 2) + b"\r\n") == [250]
        assert clear_out() == 80
        server.kill_and_restart()
        assert staff("/reports") == kept


def the_largest_list_and_report_work():
    numbers = range(MAX_LIST // len(list_of([0])))
    diagnostic = b"Diagnostic-Code: smtp; " + b"\xff" * 920 + b"\r\n"
    with Server():
        put_list(list_of(numbers).replace(b"reader", b"former"))
        put_list(list_of(numbers))
        assert deliver(report(b"".join(failure(n, diagnostic) for n in numbers[:10_000]))) == [250]
        assert staff("/mailing-list") == list_of(numbers[10_000:])


run(
    with_data_there_the_server_starts_only_on_its_own_folder,
    a_second_server_can_share_neither_the_data_nor_the_lmtp_port,
    confirmed_reports_from_many_clients_survive_a_kill,
    a_client_more_than_the_memory_allows_is_put_off_and_the_others_are_served,
    a_post_from_a_web_page_delivers_nothing,
    the_largest_message_is_saved_and_a_larger_one_is_refused,
    a_bare_lf_ends_no_line_in_a_message_that_is_skipped,
    large_and_odd_reports_are_answered,
    the_largest_original_recipient_and_untyped_header_are_read,
    the_largest_reports_are_saved_together_and_cleared_out_in_768_mib,
    the_largest_messages_are_cleared_out_in_768_mib,
    the_largest_list_and_report_work,
)
