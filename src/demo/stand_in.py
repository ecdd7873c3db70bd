#!/usr/bin/env python3
"""Stands in for a handler on a pseudo-terminal, so that the demo runs without hardware.

It runs the command that it's given, with the terminal's path as the last argument, and prints what
the arm does. It was written from PROTOCOL.md, and shares no code with the package.
"""
import argparse
import os
import select
import signal
import subprocess
import sys
import time
import zlib

FRAME_SIZE = 28
MARKER = b"\xa5"
HELLO_END = b"\x96"
END = b"\xc3"
OUT_OF_SEQUENCE = 1


def number(value):
    return bytes((value % 2**32 >> shift) & 0x7F for shift in (28, 21, 14, 7, 0))


def unsigned_at(data, at):
    return sum(byte * 128**place for place, byte in enumerate(reversed(data[at : at + 5])))


def signed_at(data, at):
    return (unsigned_at(data, at) + 2**31) % 2**32 - 2**31


def frame(kind, sequence, a=0, b=0, c=0):
    body = MARKER + kind + b"".join(map(number, (sequence, a, b, c)))
    return body + number(zlib.crc32(body)) + (HELLO_END if kind == b"H" else END)


def take_commands(pending):
    """Removes each whole frame from `pending`, and yields its kind, number and fields."""
    while len(pending) >= FRAME_SIZE:
        kind, sequence = bytes(pending[1:2]), unsigned_at(pending, 2)
        a, b, c = (signed_at(pending, at) for at in (7, 12, 17))
        if pending.startswith(frame(kind, sequence, a, b, c)):
            del pending[:FRAME_SIZE]
            yield kind, sequence, a, b
        else:
            del pending[0]


class Handler:
    def __init__(self, options):
        self.options = options
        self.x = self.y = self.z = self.drift = self.count = 0
        self.next_sequence = None

    def answer(self, kind, sequence, a, b):
        if kind != b"H" and sequence != self.next_sequence:
            return frame(b"r", sequence, OUT_OF_SEQUENCE)
        self.next_sequence = (sequence + 1) % 2**32
        self.count += 1

        report = frame(b"p", sequence, self.x + self.drift, self.y, self.z)
        if kind == b"Z":
            self.z = a
        elif kind == b"X":
            self.x, self.y = a, b
            self.drift += self.options.drift

        position = (self.x + self.drift, self.y, self.z)
        action = {
            b"H": "hello at",
            b"Z": "move Z to",
            b"X": "travel to",
            b"A": f"aspirate {a / 1000:g} at",
            b"D": f"dispense {a / 1000:g} at",
        }[kind]
        print("handler:", action, *(f"{n / 1000:g}" for n in position), flush=True)

        time.sleep(self.options.lag)
        if self.count == self.options.drop:
            return report
        return report + frame(b"k", sequence, *position)


def main():
    parser = argparse.ArgumentParser(description=__doc__)
    parser.add_argument("--lag", type=float, default=0, help="seconds that each command takes")
    parser.add_argument("--drift", type=int, default=0, help="micrometers added to X by each travel")
    parser.add_argument("--drop", type=int, help="the command, from 1, to leave unacknowledged")
    parser.add_argument("--signal", help="a signal, such as INT, to send in that command's wait")
    parser.add_argument("--signal-at", type=int, help="another command, from 1, to send it in")
    parser.add_argument("--close", type=int, help="the command, from 1, in which stdout is closed")
    parser.add_argument("--cut", type=int, help="the command, from 1, whose last byte is lost")
    parser.add_argument("--unplug", type=int, help="the command, from 1, at which to hang up")
    parser.add_argument("command", nargs="+")
    options = parser.parse_args()

    # Under nohup, the program would otherwise inherit a SIGHUP that's ignored.
    if options.signal:
        signal.signal(signal.Signals[f"SIG{options.signal}"], signal.SIG_DFL)

    # Ctrl-C is for the program. A real handler would keep its line open, and carry on.
    signal.signal(signal.SIGINT, lambda *_: None)

    line, terminal = os.openpty()
    output = subprocess.PIPE if options.close else None
    host = subprocess.Popen(options.command + [os.ttyname(terminal)], stdout=output)
    handler, pending, byte_count = Handler(options), bytearray(), 0
    lost_byte = options.cut and options.cut * FRAME_SIZE
    signaled_at = None
    while host.poll() is None:
        if select.select([line], [], [], 0.05)[0]:
            for byte in os.read(line, 4096):
                byte_count += 1
                if byte_count != lost_byte:
                    pending.append(byte)
            for command in take_commands(pending):
                replies = handler.answer(*command)
                if handler.count == options.unplug:
                    os.close(line)
                    return host.wait()
                if handler.count == options.close:
                    host.stdout.close()
                if options.signal and handler.count == options.signal_at:
                    host.send_signal(signal.Signals[f"SIG{options.signal}"])
                os.write(line, replies)
                if options.signal and handler.count == options.drop:
                    host.send_signal(signal.Signals[f"SIG{options.signal}"])
                    signaled_at = time.monotonic()

    if signaled_at is not None:
        print("ended", round((time.monotonic() - signaled_at) * 1000), "ms after the signal")

    # A shell gives this code for a program that a signal ended.
    return host.returncode if host.returncode >= 0 else 128 - host.returncode


sys.exit(main())
