#!/usr/bin/env python3
"""Checks that a decode which is stopped by a signal leaves nothing behind."""
import os
import signal
import subprocess
import sys
from pathlib import Path

from harness import huddle, write_all

sys.path.insert(0, str(Path(__file__).resolve().parents[1] / "demo"))
from make_meeting import record


def check_interruption():
    """The input is a pipe that stalls halfway, so the signal always finds the program at work."""
    os.mkfifo("pipe")
    process = subprocess.Popen([os.environ["PROGRAM"], "decode", "pipe", "--out", "stopped"])
    with open("pipe", "wb") as pipe:
        pipe.write(Path("long.huddle").read_bytes()[:2_000_000])
        pipe.flush()
        assert os.listdir("stopped") == ["huddle-unfinished"]
        process.send_signal(signal.SIGTERM)
        assert process.wait(30) == -signal.SIGTERM
    assert os.listdir("stopped") == []


if __name__ == "__main__":
    two_minutes = {name: samples * 12 for name, samples in record(48000).items()}
    huddle("encode", *write_all(two_minutes, 48000), "--rate", 256, "--out", "long.huddle")
    check_interruption()
