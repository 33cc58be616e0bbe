#!/usr/bin/env python3
"""Fills the built server, with few file descriptors, and sends stops on new connections."""
import os
import resource
import select
import signal
import socket
import struct
import subprocess
import time
from concurrent.futures import ProcessPoolExecutor
from threading import Thread

OPTIONS = "--min-target 14 --max-target 18 --min-dosing 0 --max-dosing 1200 --fixed-moisture 12"
START = struct.pack(">BHHBIII", 16, 0, 6, 12, 160_000, 450_000, 10_000)
STOP = struct.pack(">BHH", 6, 10, 1)
READ = struct.pack(">BHH", 3, 0, 7)
RUNNING = struct.pack(">BBIIIH", 3, 14, 160_000, 450_000, 10_000, 0)
STOPPED = struct.pack(">BBIIIH", 3, 14, 160_000, 0, 10_000, 0)


def frame(pdu):
    return struct.pack(">HHHB", 1, 0, len(pdu) + 1, 1) + pdu


def ask(panel, pdu):
    """Returns the reply, which is empty if the server has ended the connection."""
    try:
        panel.sendall(frame(pdu))
        return panel.recv(260)[7:]
    except ConnectionError:
        return b""


class Server:
    """A server on a port of its own, with a first panel that has started the water."""

    def __init__(self, descriptors):
        self.process = subprocess.Popen(
            [os.environ["PROGRAM"], "--listen", "127.0.0.1:0", *OPTIONS.split()],
            stdout=subprocess.PIPE,
            preexec_fn=lambda: resource.setrlimit(resource.RLIMIT_NOFILE, [descriptors] * 2),
        )

    def __enter__(self):
        try:
            self.port = int(self.process.stdout.readline().split(b":")[1])
            self.panel = self.connect()
            assert ask(self.panel, START) == START[:5]
            return self
        except BaseException:
            self.process.kill()
            raise

    def __exit__(self, *_):
        self.process.kill()

    def connect(self):
        panel = socket.socket()
        panel.settimeout(30)
        # These let unread replies back up after kilobytes, and not megabytes.
        panel.setsockopt(socket.SOL_SOCKET, socket.SO_RCVBUF, 2048)
        panel.setsockopt(socket.IPPROTO_TCP, socket.TCP_MAXSEG, 536)
        panel.connect(("127.0.0.1", self.port))
        return panel

    def fill(self):
        """Opens connections that each send one read, until one is turned away."""
        others = []
        while ask(other := self.connect(), READ):
            others.append(other)
            if len(others) % 50 == 0:  # On a slow machine, they mustn't count as silent yet.
                poll_once([self.panel, *others])
        return others

    def stop_at_once(self, count):
        """Has this many new connections arrive together, and expects each one's stop confirmed."""
        self.process.send_signal(signal.SIGSTOP)
        buttons = [self.connect() for _ in range(count)]
        for button in buttons:
            button.sendall(frame(STOP))
        self.process.send_signal(signal.SIGCONT)
        assert [button.recv(260) for button in buttons] == [frame(STOP)] * count
        assert ask(self.panel, READ) == STOPPED


def poll_once(panels):
    for panel in panels:
        assert ask(panel, READ) == RUNNING


def poll(panels, seconds):
    for _ in range(seconds):
        time.sleep(1)
        poll_once(panels)


def back_up(panels, polling):
    """Has each panel send reads, and take no reply, until the server takes no more of them."""
    request = frame(READ)
    sent = dict.fromkeys(panels, 0)
    while writable := select.select([], panels, [], 0.5)[1]:
        for panel in writable:
            sent[panel] += panel.send((request * 1000)[sent[panel] % len(request):])
        poll_once(polling)


def check_forgotten_connections():
    with Server(descriptors=1024) as server:
        forgotten = server.fill()
        poll([server.panel], seconds=15)
        server.stop_at_once(20)

        # Any of them could be a quiet button, so no more are dropped than have to be.
        assert [ask(other, READ) for other in forgotten].count(STOPPED) == len(forgotten) - 20


def check_connections_that_stop_reading(free_places):
    with Server(descriptors=128) as server:
        deaf = server.fill()
        for _ in range(free_places):
            deaf.pop().close()
        back_up(deaf, polling=[server.panel])
        poll([server.panel], seconds=15)
        server.stop_at_once(free_places + 20)


def check_slow_reader():
    """A panel is kept though its replies stay backed up, so long as it goes on reading them."""
    with Server(descriptors=128) as server:
        slow, *others = server.fill()
        replies = slow.makefile("rb")
        batch = frame(RUNNING) * 3000  # That's over 64 KB, so it finishes a write of the server's.
        Thread(target=slow.sendall, args=[frame(READ) * 100_000], daemon=True).start()
        for _ in range(15):
            poll([server.panel, *others], seconds=1)
            assert replies.read(len(batch)) == batch
        assert ask(server.connect(), STOP) == b""


def check_polling_panels():
    with Server(descriptors=1024) as server:
        panels = [server.panel, *server.fill()]
        poll(panels, seconds=15)
        assert ask(server.connect(), STOP) == b""
        poll_once(panels)


def main():
    # Each spends most of its time waiting, so they run side by side.
    with ProcessPoolExecutor(5) as pool:
        for check in [
            pool.submit(check_forgotten_connections),
            pool.submit(check_connections_that_stop_reading, free_places=0),
            pool.submit(check_connections_that_stop_reading, free_places=20),
            pool.submit(check_slow_reader),
            pool.submit(check_polling_panels),
        ]:
            check.result()


if __name__ == "__main__":
    main()
