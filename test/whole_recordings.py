#!/usr/bin/env python3
"""Runs the built program on real-sized files from dead recorders and from pipes, and joined ones."""
import os
import struct
import subprocess
import sys
from array import array
from pathlib import Path

from harness import huddle

sys.path.insert(0, str(Path(__file__).resolve().parents[1] / "demo"))
from make_meeting import record

TAG = b"ID3\3\0\0\0\0\0\20TIT2\0\0\0\6\0\0\0hello"
UNSTATED = 0xFFFFFFFF


def header(size, kind=1, width=2):
    return struct.pack("<4sI8sIHHIIHH4sI", b"RIFF", min(36 + size, UNSTATED), b"WAVEfmt ", 16, kind,
                       1, 16000, 16000 * width, width, 8 * width, b"data", size)


def expect_refusal(contents, reserved=0):
    Path("in.wav").write_bytes(contents)
    os.truncate("in.wav", max(reserved, len(contents)))
    command = [os.environ["PROGRAM"], "encode", "in.wav", "--rate", "96", "--out", "none.huddle"]
    ended = subprocess.run(command, capture_output=True, text=True)
    assert ended.stderr == """huddle: "in.wav": its header doesn't match its samples\n"""
    assert ended.returncode == 1 and not os.path.exists("none.huddle")


def encoded(contents):
    Path("in.wav").write_bytes(contents)
    huddle("encode", "in.wav", "--rate", 96, "--out", "whole.huddle")
    return Path("whole.huddle").read_bytes()


if __name__ == "__main__":
    anna = record(16000)["anna"]
    floats = array("f", [0.9 * sample / 32768 for sample in anna]).tobytes()
    for stated in range(3200, len(floats), 3200):
        expect_refusal(header(stated, kind=3, width=4) + floats, reserved=1 << 30)

    samples = anna.tobytes() * 30
    whole, piped = header(len(samples)) + samples, header(UNSTATED) + samples
    for joined in whole + TAG + whole, whole + TAG + samples, piped + TAG + whole:
        expect_refusal(joined)
    assert encoded(whole) == encoded(whole + TAG) == encoded(piped) == encoded(piped + TAG)
