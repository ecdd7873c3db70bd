#!/usr/bin/env python3
"""Stands in for a handler on a pseudo-terminal, so that the demo runs without hardware.

It runs the command that it's given, with the terminal's path as the last argument, and prints what
the arm does. It was written from PROTOCOL.md, and shares no code with the package.
"""
import argparse
import os
import select
import struct
import subprocess
import sys
import time
import zlib

BODY = struct.Struct(">BcIiii")
FRAME_SIZE = BODY.size + 4
MARKER = 0xA5
OUT_OF_SEQUENCE = 1


def frame(kind, sequence, a=0, b=0, c=0):
    body = BODY.pack(MARKER, kind, sequence, a, b, c)
    return body + zlib.crc32(body).to_bytes(4, "big")


def take_commands(pending):
    """Removes each whole frame from `pending`, and yields its kind, number and fields."""
    while len(pending) >= FRAME_SIZE:
        _, kind, sequence, a, b, c = BODY.unpack_from(pending)
        if pending.startswith(frame(kind, sequence, a, b, c)):
            del pending[:FRAME_SIZE]
            yield kind, sequence, a, b
        else:
            del pending[0]


class Handler:
    def __init__(self, options):
        self.options = options
        self.x = self.y = self.z = self.drift = self.count = 0
        self.next_sequence = None

    def answer(self, kind, sequence, a, b):
        if kind != b"H" and sequence != self.next_sequence:
            return frame(b"r", sequence, OUT_OF_SEQUENCE)
        self.next_sequence = (sequence + 1) % 2**32
        self.count += 1

        report = frame(b"p", sequence, self.x + self.drift, self.y, self.z)
        if kind == b"Z":
            self.z = a
        elif kind == b"X":
            self.x, self.y = a, b
            self.drift += self.options.drift

        position = (self.x + self.drift, self.y, self.z)
        action = {
            b"H": "hello at",
            b"Z": "move Z to",
            b"X": "travel to",
            b"A": f"aspirate {a / 1000:g} at",
            b"D": f"dispense {a / 1000:g} at",
        }[kind]
        print("handler:", action, *(f"{n / 1000:g}" for n in position), flush=True)

        time.sleep(self.options.lag)
        if self.count == self.options.drop:
            return report
        return report + frame(b"k", sequence, *position)


def main():
    parser = argparse.ArgumentParser(description=__doc__)
    parser.add_argument("--lag", type=float, default=0, help="seconds that each command takes")
    parser.add_argument("--drift", type=int, default=0, help="micrometers added to X by each travel")
    parser.add_argument("--drop", type=int, help="the command, from 1, to leave unacknowledged")
    parser.add_argument("--unplug", type=int, help="the command, from 1, at which to hang up")
    parser.add_argument("command", nargs="+")
    options = parser.parse_args()

    line, terminal = os.openpty()
    host = subprocess.Popen(options.command + [os.ttyname(terminal)])
    handler, pending = Handler(options), bytearray()
    while host.poll() is None:
        if select.select([line], [], [], 0.05)[0]:
            pending += os.read(line, 4096)
            for command in take_commands(pending):
                replies = handler.answer(*command)
                if handler.count == options.unplug:
                    os.close(line)
                    return host.wait()
                os.write(line, replies)
    return host.returncode


sys.exit(main())
