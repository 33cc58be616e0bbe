#!/usr/bin/env python3
"""Fills the built server up to its limit on file descriptors, and sends stops on new connections."""
import os
import resource
import socket
import struct
import subprocess
import time
from contextlib import contextmanager

PORT = int(os.environ["PORT"])
OPTIONS = "--min-target 14 --max-target 18 --min-dosing 0 --max-dosing 1200 --fixed-moisture 12"
START = struct.pack(">BHHBIII", 16, 0, 6, 12, 160_000, 450_000, 10_000)
STOP = struct.pack(">BHH", 6, 10, 1)
READ = struct.pack(">BHH", 3, 0, 7)
RUNNING = struct.pack(">BBIIIH", 3, 14, 160_000, 450_000, 10_000, 0)
STOPPED = struct.pack(">BBIIIH", 3, 14, 160_000, 0, 10_000, 0)


def frame(pdu):
    return struct.pack(">HHHB", 1, 0, len(pdu) + 1, 1) + pdu


def connect():
    return socket.create_connection(("127.0.0.1", PORT), timeout=30)


def ask(panel, pdu):
    """Returns the reply, which is empty if the server has ended the connection."""
    try:
        panel.sendall(frame(pdu))
        return panel.recv(260)[7:]
    except ConnectionError:
        return b""


@contextmanager
def running_water(descriptors):
    """Starts a server, and yields a panel that has started the water."""
    server = subprocess.Popen(
        [os.environ["PROGRAM"], "--listen", f"127.0.0.1:{PORT}", *OPTIONS.split()],
        stdout=subprocess.PIPE,
        text=True,
        preexec_fn=lambda: resource.setrlimit(resource.RLIMIT_NOFILE, (descriptors, descriptors)),
    )
    try:
        assert server.stdout.readline() == f"listening on 127.0.0.1:{PORT}\n"
        panel = connect()
        assert ask(panel, START) == START[:5]
        yield panel
    finally:
        server.kill()
        server.wait()


def fill(polling):
    """Opens connections that each send one read, until one is turned away."""
    others = []
    while ask(other := connect(), READ):
        others.append(other)
        assert ask(polling, READ) == RUNNING
    return others


def poll(panels, seconds):
    for _ in range(seconds):
        time.sleep(1)
        for panel in panels:
            assert ask(panel, READ) == RUNNING


def check_forgotten_connections():
    with running_water(descriptors=1024) as panel:
        forgotten = fill(panel)
        poll([panel], seconds=15)
        buttons = [connect() for _ in range(20)]
        assert [ask(button, STOP) for button in buttons] == [STOP] * 20
        assert ask(panel, READ) == STOPPED

        # Any of them could be a quiet button, so no more are dropped than have to be.
        assert [ask(other, READ) for other in forgotten].count(STOPPED) == len(forgotten) - 20


def check_polling_panels():
    with running_water(descriptors=1024) as panel:
        panels = [panel, *fill(panel)]
        poll(panels, seconds=15)
        assert ask(connect(), STOP) == b""
        poll(panels, seconds=1)


def main():
    check_forgotten_connections()
    check_polling_panels()


main()
