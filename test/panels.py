#!/usr/bin/env python3
"""Runs the built server against many control panels at once, on real sockets."""
import math
import os
import select
import struct
from concurrent.futures import ThreadPoolExecutor
from fractions import Fraction
from threading import Event

from harness import (
    ILLEGAL_ADDRESS, ILLEGAL_VALUE, LET_GO, READ_HOLDING, READ_INPUT, READ_SETTINGS, STOP, Panel,
    Server, frame, holding_reply, read_request, refusal, write_multiple, write_single, write_values,
)

PORT = int(os.environ["PORT"])
OPTIONS = (
    "--min-target 0 --max-target 100 --min-dosing 0 --max-dosing 4294967.295 --max-flow 4294967295"
)
WARNING = "warning: the stop button won't work, because --min-dosing is above 0"
PANELS = 32
ROUNDS = 500
LARGEST = 0xFFFF_FFFF
READ_TARGET_AND_RATE = read_request(READ_HOLDING, start=0, count=4)
READ_ALL_INPUTS = read_request(READ_INPUT, start=0, count=8)


def at_once(count, act):
    """Runs `act` side by side for this many new panels, each with its number."""
    with ThreadPoolExecutor(count) as pool:
        list(pool.map(lambda number: act(Panel(PORT), number), range(count)))


def inputs(panel):
    """Returns the moisture, the need, the rate and the status."""
    return struct.unpack(">4I", panel.ask(READ_ALL_INPUTS)[2:])


def matching_setpoints(mark):
    """Each word follows from the mark, so words from two different writes don't match."""
    return {"target": (mark % 15) << 16 | mark, "rate": mark << 16 | mark}


def expect_matching_setpoints(reply):
    mark = int.from_bytes(reply[-2:], "big")
    assert reply == holding_reply(**matching_setpoints(mark)), reply


def write_and_read(panel, number):
    for mark in range(number * ROUNDS, (number + 1) * ROUNDS):
        panel.write(write_values(**matching_setpoints(mark)))

        # Either of these would spoil the match if any of it were stored.
        too_high = write_values(target=1_000_001, rate=1)
        assert panel.ask(too_high) == refusal(too_high, ILLEGAL_VALUE)
        half = write_single(address=mark % 4, value=1)
        assert panel.ask(half) == refusal(half, ILLEGAL_ADDRESS)

        expect_matching_setpoints(panel.ask(READ_TARGET_AND_RATE))


def check_panels_at_once():
    at_once(PANELS, write_and_read)


def check_panels_beside_one_that_stops_reading():
    deaf = Panel(PORT)
    request = frame(READ_TARGET_AND_RATE)
    batch = request * 1000
    sent = 0
    while select.select([], [deaf.socket], [], 1)[1]:
        sent += deaf.socket.send(batch[sent % len(request):])
        assert sent < 1 << 28, "the server takes requests without limit"

    at_once(4, write_and_read)

    for _ in range(sent // len(request)):
        expect_matching_setpoints(deaf.receive())


def check_largest_values():
    panel = Panel(PORT)
    panel.write(write_values(target=1_000_000, rate=LARGEST))
    assert panel.ask(READ_TARGET_AND_RATE) == holding_reply(target=1_000_000, rate=LARGEST)


def need(flow, moisture, target):
    """The formula under "Automatic dosing" in README.md, in counts, for a target below 100%."""
    liters = Fraction(flow * max(target - moisture, 0), 1_000_000 - target)
    return min(math.floor(1000 * liters + Fraction(1, 2)), LARGEST)


def check_automatic_dosing():
    """Panels switch the mode with a flow that shows which it is, as the moisture drifts."""
    flows = [10_000, 30_000]
    manual = write_values(target=160_000, rate=7, flow=flows[0], mode=0)
    automatic = write_values(flow=flows[1], mode=1)

    def switch_and_read(panel, number):
        for turn in range(number, number + ROUNDS):
            panel.write(automatic if turn % 2 else manual)
            moisture, needed, rate, status = inputs(panel)
            assert needed == need(flows[status], moisture, 160_000)
            assert rate == (needed if status else 7)

    Panel(PORT).write(manual)
    at_once(PANELS, switch_and_read)


def check_largest_needs():
    panel = Panel(PORT)
    for target in [999_999, 1_000_000]:
        panel.write(write_values(target=target))
        panel.write(write_values(flow=LARGEST, mode=1))
        _, needed, rate, status = inputs(panel)
        assert (needed, rate, status) == (LARGEST, LARGEST, 1)


def check_stop_from_the_largest_rate():
    """Panels keep writing the flow and letting the button go, while one of them stops the water."""
    running = holding_reply(target=1_000_000, rate=LARGEST, flow=LARGEST, mode=1)
    stopped = holding_reply(target=1_000_000, rate=0, flow=LARGEST, mode=0)
    confirmed = Event()

    def write_and_watch(panel, number):
        for turn in range(ROUNDS):
            if (number, turn) == (0, ROUNDS // 2):
                panel.write(STOP)
                confirmed.set()
            panel.write(write_values(flow=LARGEST) if turn % 2 else LET_GO)
            allowed = [stopped] if confirmed.is_set() else [running, stopped]
            assert panel.ask(READ_SETTINGS) in allowed

    first = Panel(PORT)
    first.write(write_values(target=1_000_000))
    first.write(write_values(flow=LARGEST, mode=1))
    assert first.ask(READ_SETTINGS) == running
    at_once(PANELS, write_and_watch)


def check_largest_requests_in_a_stream():
    """Sends one under each transaction ID, without waiting for the replies."""
    panel = Panel(PORT)
    largest = write_multiple(start=0, contents=bytes(2 * 123))
    stream = b"".join(frame(largest, transaction) for transaction in range(1 << 16))
    with ThreadPoolExecutor(1) as pool:
        sending = pool.submit(panel.socket.sendall, stream)
        for transaction in range(1 << 16):
            assert panel.receive(transaction) == refusal(largest, ILLEGAL_ADDRESS)
        sending.result()


def check_warning_comes_first():
    with Server(f"{OPTIONS} --min-dosing 50", PORT, warnings=[WARNING]):
        pass


def main():
    check_warning_comes_first()
    with Server(OPTIONS, PORT) as server:
        check_panels_at_once()
        check_panels_beside_one_that_stops_reading()
        check_largest_values()
        check_automatic_dosing()
        check_largest_needs()
        check_stop_from_the_largest_rate()
        check_largest_requests_in_a_stream()
        server.process.terminate()
        assert server.process.wait(timeout=10) == 0


if __name__ == "__main__":
    main()
