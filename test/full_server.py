#!/usr/bin/env python3
"""Fills the built server, with few file descriptors, and sends stops on new connections."""
import select
import signal
import time
from concurrent.futures import ProcessPoolExecutor
from threading import Thread

from harness import READ_SETTINGS, STOP, Panel, Server, frame, holding_reply, write_values

OPTIONS = "--min-target 14 --max-target 18 --min-dosing 0 --max-dosing 1200 --fixed-moisture 12"
RUNNING = holding_reply(target=160_000, rate=450_000, flow=10_000, mode=0)
STOPPED = holding_reply(target=160_000, rate=0, flow=10_000, mode=0)


def connect(server):
    return Panel(server.port, small_buffers=True)


def fill(server):
    """Returns as many panels as fit. The first starts the water, and each other sends one read."""
    panels = [connect(server)]
    panels[0].write(write_values(target=160_000, rate=450_000, flow=10_000))
    while (panel := connect(server)).ask(READ_SETTINGS):
        panels.append(panel)
        if len(panels) % 50 == 0:  # On a slow machine, they mustn't count as silent yet.
            poll_once(panels)
    return panels


def poll_once(panels):
    for panel in panels:
        assert panel.ask(READ_SETTINGS) == RUNNING


def poll(panels, seconds):
    for _ in range(seconds):
        time.sleep(1)
        poll_once(panels)


def back_up(panels, polling):
    """Has each panel send reads, and take no reply, until the server takes no more of them."""
    request = frame(READ_SETTINGS)
    sent = {panel.socket: 0 for panel in panels}
    while writable := select.select([], list(sent), [], 0.5)[1]:
        for socket in writable:
            sent[socket] += socket.send((request * 1000)[sent[socket] % len(request):])
        poll_once(polling)


def stop_at_once(server, count, seen_by):
    """Has this many new connections arrive together, and expects each one's stop confirmed."""
    server.process.send_signal(signal.SIGSTOP)
    buttons = [connect(server) for _ in range(count)]
    for button in buttons:
        button.send(STOP)
    server.process.send_signal(signal.SIGCONT)
    assert [button.receive() for button in buttons] == [STOP] * count
    assert seen_by.ask(READ_SETTINGS) == STOPPED


def check_forgotten_connections():
    with Server(OPTIONS, descriptors=1024) as server:
        panel, *forgotten = fill(server)
        poll([panel], seconds=15)
        stop_at_once(server, 20, seen_by=panel)

        # Any of them could be a quiet button, so no more are dropped than have to be.
        replies = [other.ask(READ_SETTINGS) for other in forgotten]
        assert replies.count(STOPPED) == len(forgotten) - 20


def check_connections_that_stop_reading(free_places):
    with Server(OPTIONS, descriptors=128) as server:
        panel, *deaf = fill(server)
        for _ in range(free_places):
            deaf.pop().close()
        back_up(deaf, polling=[panel])
        poll([panel], seconds=15)
        stop_at_once(server, free_places + 20, seen_by=panel)


def check_slow_reader():
    """A panel is kept though its replies stay backed up, so long as it goes on reading them."""
    with Server(OPTIONS, descriptors=128) as server:
        panel, slow, *others = fill(server)
        batch = frame(RUNNING) * 3000  # That's over 64 KB, so it finishes a write of the server's.
        reads = frame(READ_SETTINGS) * 100_000
        Thread(target=slow.socket.sendall, args=[reads], daemon=True).start()
        for _ in range(15):
            poll([panel, *others], seconds=1)
            assert slow.input.read(len(batch)) == batch
        assert connect(server).ask(STOP) == b""


def check_polling_panels():
    with Server(OPTIONS, descriptors=1024) as server:
        panels = fill(server)
        poll(panels, seconds=15)
        assert connect(server).ask(STOP) == b""
        poll_once(panels)


def main():
    # Each spends most of its time waiting, so they run side by side.
    with ProcessPoolExecutor(5) as pool:
        for check in [
            pool.submit(check_forgotten_connections),
            pool.submit(check_connections_that_stop_reading, free_places=0),
            pool.submit(check_connections_that_stop_reading, free_places=20),
            pool.submit(check_slow_reader),
            pool.submit(check_polling_panels),
        ]:
            check.result()


if __name__ == "__main__":
    main()
