#!/usr/bin/env python3
"""Runs the built server against many control panels at once, on real sockets."""
import math
import os
import select
import socket
import struct
import subprocess
from concurrent.futures import ThreadPoolExecutor
from fractions import Fraction
from threading import Event

PORT = int(os.environ["PORT"])
OPTIONS = "--min-target 0 --max-target 100 --min-dosing 0 --max-dosing 4294967.295".split()
OPTIONS += ["--max-flow", "4294967295"]
WARNING = b"warning: the stop button won't work, because --min-dosing is above 0\n"
PANELS = 32
ROUNDS = 500
READ_SETPOINTS = struct.pack(">BHH", 3, 0, 4)
READ_INPUTS = struct.pack(">BHH", 4, 0, 8)


def frame(transaction, pdu):
    return struct.pack(">HHHB", transaction, 0, len(pdu) + 1, 1) + pdu


def write_setpoints(target, dosing):
    return struct.pack(">BHHBII", 16, 0, 4, 8, target, dosing)


class Panel:
    def __init__(self):
        self.socket = socket.create_connection(("127.0.0.1", PORT), timeout=30)
        self.input = self.socket.makefile("rb")

    def receive(self, transaction):
        *ids, length, unit = struct.unpack(">HHHB", self.input.read(7))
        assert (ids, unit) == ([transaction, 0], 1)
        return self.input.read(length - 1)

    def ask(self, pdu):
        self.socket.sendall(frame(7, pdu))
        return self.receive(7)


def matching_setpoints(mark):
    """Each word follows from the mark, so words from two different writes don't match."""
    return (mark % 15) << 16 | mark, mark << 16 | mark


def write_and_read(number):
    panel = Panel()
    for mark in range(number * ROUNDS, (number + 1) * ROUNDS):
        assert panel.ask(write_setpoints(*matching_setpoints(mark))) == b"\x10\0\0\0\4"

        # Either of these would spoil the match if any of it were stored.
        assert panel.ask(write_setpoints(1_000_001, 1)) == b"\x90\3"
        assert panel.ask(struct.pack(">BHH", 6, mark % 4, 1)) == b"\x86\2"

        function, size, target, dosing = struct.unpack(">BBII", panel.ask(READ_SETPOINTS))
        assert (function, size) == (3, 8)
        assert (target, dosing) == matching_setpoints(dosing & 0xFFFF), (target, dosing)


def check_panels_at_once():
    with ThreadPoolExecutor(PANELS) as pool:
        list(pool.map(write_and_read, range(PANELS)))


def check_panels_beside_one_that_stops_reading():
    deaf = Panel()
    request = frame(7, READ_SETPOINTS)
    batch = request * 1000
    sent = 0
    while select.select([], [deaf.socket], [], 1)[1]:
        sent += deaf.socket.send(batch[sent % len(request):])
        assert sent < 1 << 28, "the server takes requests without limit"

    with ThreadPoolExecutor(4) as pool:
        list(pool.map(write_and_read, range(4)))

    for _ in range(sent // len(request)):
        function, size, target, dosing = struct.unpack(">BBII", deaf.receive(7))
        assert (function, size) == (3, 8)
        assert (target, dosing) == matching_setpoints(dosing & 0xFFFF), (target, dosing)


def check_largest_values():
    panel = Panel()
    assert panel.ask(write_setpoints(1_000_000, 0xFFFF_FFFF)) == b"\x10\0\0\0\4"
    assert panel.ask(READ_SETPOINTS) == struct.pack(">BBII", 3, 8, 1_000_000, 0xFFFF_FFFF)


def need(flow, moisture, target):
    """The ticket's formula, in counts, for a target below 100%."""
    liters = Fraction(flow * max(target - moisture, 0), 1_000_000 - target)
    return min(math.floor(1000 * liters + Fraction(1, 2)), 0xFFFF_FFFF)


def check_automatic_dosing():
    """Panels switch the mode with a flow that shows which it is, as the moisture drifts."""
    flows = [10_000, 30_000]
    manual = struct.pack(">BHHBIIIH", 16, 0, 7, 14, 160_000, 7, flows[0], 0)
    automatic = struct.pack(">BHHBIH", 16, 4, 3, 6, flows[1], 1)

    def switch_and_read(number):
        panel = Panel()
        for turn in range(number, number + ROUNDS):
            write = automatic if turn % 2 else manual
            assert panel.ask(write) == write[:5]
            moisture, needed, rate, status = struct.unpack(">4I", panel.ask(READ_INPUTS)[2:])
            assert needed == need(flows[status], moisture, 160_000)
            assert rate == (needed if status else 7)

    assert Panel().ask(manual) == manual[:5]
    with ThreadPoolExecutor(PANELS) as pool:
        list(pool.map(switch_and_read, range(PANELS)))


def check_largest_needs():
    panel = Panel()
    for target in [999_999, 1_000_000]:
        for write in [
            struct.pack(">BHHBI", 16, 0, 2, 4, target),
            struct.pack(">BHHBIH", 16, 4, 3, 6, 0xFFFF_FFFF, 1),
        ]:
            assert panel.ask(write) == write[:5]
        assert panel.ask(READ_INPUTS)[6:] == struct.pack(">III", 0xFFFF_FFFF, 0xFFFF_FFFF, 1)


def check_stop_from_the_largest_rate():
    """Panels keep writing the flow and letting the button go, while one of them stops the water."""
    automatic = struct.pack(">BHHBIH", 16, 4, 3, 6, 0xFFFF_FFFF, 1)
    flow = struct.pack(">BHHBI", 16, 4, 2, 4, 0xFFFF_FFFF)
    stop, let_go = struct.pack(">BHH", 6, 10, 1), struct.pack(">BHH", 6, 10, 0)
    running = struct.pack(">BBIIIH", 3, 14, 1_000_000, 0xFFFF_FFFF, 0xFFFF_FFFF, 1)
    stopped = struct.pack(">BBIIIH", 3, 14, 1_000_000, 0, 0xFFFF_FFFF, 0)
    read = struct.pack(">BHH", 3, 0, 7)
    confirmed = Event()

    def write_and_watch(number):
        panel = Panel()
        for turn in range(ROUNDS):
            if (number, turn) == (0, ROUNDS // 2):
                assert panel.ask(stop) == stop
                confirmed.set()
            write = flow if turn % 2 else let_go
            assert panel.ask(write) == write[:5]
            allowed = [stopped] if confirmed.is_set() else [running, stopped]
            assert panel.ask(read) in allowed

    panel = Panel()
    for write in [struct.pack(">BHHBI", 16, 0, 2, 4, 1_000_000), automatic]:
        assert panel.ask(write) == write[:5]
    assert panel.ask(read) == running
    with ThreadPoolExecutor(PANELS) as pool:
        list(pool.map(write_and_watch, range(PANELS)))


def check_largest_requests_in_a_stream():
    """Sends one under each transaction ID, without waiting for the replies."""
    panel = Panel()
    largest = struct.pack(">BHHB", 16, 0, 123, 246) + bytes(246)
    stream = b"".join(frame(transaction, largest) for transaction in range(1 << 16))
    with ThreadPoolExecutor(1) as pool:
        sending = pool.submit(panel.socket.sendall, stream)
        for transaction in range(1 << 16):
            assert panel.receive(transaction) == b"\x90\2"
        sending.result()


def check_warning_comes_first():
    command = [os.environ["PROGRAM"], "--listen", f"127.0.0.1:{PORT}", *OPTIONS]
    command += ["--min-dosing", "50"]
    with subprocess.Popen(command, stdout=subprocess.PIPE, stderr=subprocess.STDOUT) as server:
        try:
            assert server.stdout.readline() == WARNING
            assert server.stdout.readline() == f"listening on 127.0.0.1:{PORT}\n".encode()
        finally:
            server.kill()


def main():
    check_warning_comes_first()
    command = [os.environ["PROGRAM"], "--listen", f"127.0.0.1:{PORT}", *OPTIONS]
    server = subprocess.Popen(command, stdout=subprocess.PIPE, text=True)
    try:
        assert server.stdout.readline() == f"listening on 127.0.0.1:{PORT}\n"
        check_panels_at_once()
        check_panels_beside_one_that_stops_reading()
        check_largest_values()
        check_automatic_dosing()
        check_largest_needs()
        check_stop_from_the_largest_rate()
        check_largest_requests_in_a_stream()
        server.terminate()
        assert server.wait(timeout=10) == 0
    finally:
        server.kill()


main()
