"""A CoAP client for the scripts, which shares no code with the server."""
import collections
import contextlib
import datetime
import json
import os
import socket
import subprocess

CON, NON, ACK, RST = range(4)
ADDRESS = ("127.0.0.1", int(os.environ["PORT"]))

Message = collections.namedtuple("Message", "kind code id token options payload")


@contextlib.contextmanager
def running_server(data="data"):
    """Starts the server on that data folder, and kills it afterward."""
    command = [os.environ["PROGRAM"], "--listen", "%s:%d" % ADDRESS, "--data", data]
    server = subprocess.Popen(command, stdout=subprocess.PIPE)
    try:
        assert server.stdout.readline().startswith(b"listening")
        yield server
    finally:
        server.kill()
        server.wait()


def encode(kind, code, message_id, token=b"", options=(), payload=b""):
    out = bytes([0x40 | kind << 4 | len(token), code]) + message_id.to_bytes(2, "big") + token
    last = 0
    for number, value in options:
        out += bytes([(number - last) << 4 | min(len(value), 13)])
        out += (bytes([len(value) - 13]) if len(value) >= 13 else b"") + value
        last = number
    return out + (b"\xff" + payload if payload else b"")


def decode(data):
    token_end = 4 + (data[0] & 15)
    at, number, options = token_end, 0, {}
    while at < len(data) and data[at] != 0xFF:
        step, size = data[at] >> 4, data[at] & 15
        if step == 13:
            at += 1
            step += data[at]
        number += step
        options[number] = int.from_bytes(data[at + 1 : at + 1 + size], "big")
        at += 1 + size
    code = "%d.%02d" % (data[1] >> 5, data[1] & 31)
    message_id = int.from_bytes(data[2:4], "big")
    return Message(data[0] >> 4 & 3, code, message_id, data[4:token_end], options, data[at + 1 :])


def minute(number):
    """A time long ago, in seconds since 1970 as time.time() is. Minute 0 begins the year 2020."""
    return 1_577_836_800 + 60 * number


def reading(meters, measured_at):
    date = datetime.datetime.fromtimestamp(measured_at, datetime.timezone.utc)
    return {"stage_m": meters, "measured_at": date.isoformat().replace("+00:00", "Z")}


def is_observed(message):
    return 6 in message.options


def stage(message):
    return json.loads(message.payload)["stage_m"]


def status(message):
    return json.loads(message.payload)


class Client:
    def __init__(self, host="127.0.0.1"):
        self.socket = socket.socket(socket.AF_INET, socket.SOCK_DGRAM)
        self.socket.bind((host, 0))
        self.socket.connect(ADDRESS)
        self.last_id = 0

    def receive(self, seconds=20):
        self.socket.settimeout(seconds)
        try:
            return decode(self.socket.recv(2048))
        except socket.timeout:
            return None

    def send_request(self, code, path, token=b"", options=(), payload=b""):
        self.last_id = (self.last_id + 1) % 65536
        segments = [(11, segment.encode()) for segment in f"gauges/{path}".split("/")]
        self.socket.send(encode(CON, code, self.last_id, token, [*options, *segments], payload))

    def send_report(self, gauge, report):
        """A report is a reading, or a list of them."""
        self.send_request(3, gauge, payload=json.dumps(report, separators=(",", ":")).encode())

    def report(self, gauge, report):
        self.send_report(gauge, report)
        return self.receive().code

    def send_watch(self, gauge, flood_m, silent_after_s=604_800):
        watch = {"flood_m": flood_m, "clear_m": flood_m, "silent_after_s": silent_after_s}
        self.send_request(3, f"{gauge}/watch", payload=json.dumps(watch).encode())

    def set_watch(self, gauge, flood_m, silent_after_s=604_800):
        self.send_watch(gauge, flood_m, silent_after_s)
        return self.receive().code

    def read(self, path):
        self.send_request(1, path)
        return self.receive()

    def subscribe(self, path, token=b"t"):
        self.send_request(1, path, token, [(6, b"")])
        return is_observed(self.receive())

    def acknowledge(self, message):
        self.socket.send(encode(ACK, 0, message.id))
