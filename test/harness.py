"""What the scripts share: the built server, a control panel, and the messages between them.

This has no #! line, so `stet test --scripts` doesn't run it by itself.
"""
import os
import resource
import socket
import struct
import subprocess

# These come from README.md and not from the code, so that one slip can't be in both.
READ_HOLDING, READ_INPUT, WRITE_SINGLE, WRITE_MULTIPLE = 3, 4, 6, 16
ILLEGAL_ADDRESS, ILLEGAL_VALUE = 2, 3
ADDRESSES = {"target": 0, "rate": 2, "flow": 4, "mode": 6, "button": 10}
REGISTERS = {"target": 2, "rate": 2, "flow": 2, "mode": 1, "button": 1}


def read_request(function, start, count):
    return struct.pack(">BHH", function, start, count)


def write_single(address, value):
    return struct.pack(">BHH", WRITE_SINGLE, address, value)


def write_multiple(start, contents):
    return struct.pack(">BHHB", WRITE_MULTIPLE, start, len(contents) // 2, len(contents)) + contents


def contents_of(values):
    return b"".join(value.to_bytes(2 * REGISTERS[name], "big") for name, value in values.items())


def write_values(**values):
    """The request that writes these adjacent values, which have to be named in the map's order."""
    return write_multiple(min(ADDRESSES[name] for name in values), contents_of(values))


def holding_reply(**values):
    """The reply to a read of these values."""
    contents = contents_of(values)
    return bytes([READ_HOLDING, len(contents)]) + contents


def refusal(request, code):
    return bytes([request[0] | 0x80, code])


def frame(pdu, transaction=1):
    protocol, unit = 0, 1
    return struct.pack(">HHHB", transaction, protocol, len(pdu) + 1, unit) + pdu


READ_SETTINGS = read_request(READ_HOLDING, start=0, count=7)  # target, rate, flow and mode
STOP = write_single(ADDRESSES["button"], 1)
LET_GO = write_single(ADDRESSES["button"], 0)


class Panel:
    def __init__(self, port, small_buffers=False):
        """With `small_buffers`, unread replies back up after kilobytes, and not megabytes."""
        self.socket = socket.socket()
        self.socket.settimeout(30)
        if small_buffers:
            self.socket.setsockopt(socket.SOL_SOCKET, socket.SO_RCVBUF, 2048)
            self.socket.setsockopt(socket.IPPROTO_TCP, socket.TCP_MAXSEG, 536)
        self.socket.connect(("127.0.0.1", port))
        self.input = self.socket.makefile("rb")

    def close(self):
        self.input.close()
        self.socket.close()

    def send(self, request):
        self.socket.sendall(frame(request))

    def receive(self, transaction=1):
        """Returns the next reply, which is empty if the server has closed the connection."""
        header = self.input.read(7)
        if not header:
            return b""
        reply = self.input.read(int.from_bytes(header[4:6], "big") - 1)
        assert header + reply == frame(reply, transaction)
        return reply

    def ask(self, request):
        """Returns the reply, which is empty if the server has closed or reset the connection."""
        try:
            self.send(request)
            return self.receive()
        except ConnectionError:
            return b""

    def write(self, request):
        """Expects the write to be confirmed."""
        assert self.ask(request) == request[:5]


class Server:
    """Runs the built server until the end of a `with` block, by default on any free port.

    It has to print the `warnings` and then its listening line. Only if there are any is standard
    error read too, so that otherwise its log shows with the script's output.
    """

    def __init__(self, options, port=0, descriptors=None, warnings=()):
        def limit_descriptors():
            resource.setrlimit(resource.RLIMIT_NOFILE, (descriptors, descriptors))

        self.process = subprocess.Popen(
            [os.environ["PROGRAM"], "--listen", f"127.0.0.1:{port}", *options.split()],
            stdout=subprocess.PIPE,
            stderr=subprocess.STDOUT if warnings else None,
            text=True,
            preexec_fn=limit_descriptors if descriptors else None,
        )
        try:
            for warning in warnings:
                assert self.process.stdout.readline() == f"{warning}\n"
            line = self.process.stdout.readline()
            self.port = port or int(line.split(":")[1])
            assert line == f"listening on 127.0.0.1:{self.port}\n"
        except BaseException:
            self.process.kill()
            raise

    def __enter__(self):
        return self

    def __exit__(self, *_):
        self.process.kill()
        self.process.wait()
