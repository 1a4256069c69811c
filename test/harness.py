"""Runs the built program, $PROGRAM, and reads and writes its files, for the scripts beside this."""
import csv
import math
import os
import subprocess
import sys
import time
import wave
from array import array
from decimal import Decimal
from pathlib import Path

sys.path.insert(0, str(Path(__file__).resolve().parents[1] / "demo"))
from make_meeting import write_wav


def huddle(*arguments):
    command = [os.environ["PROGRAM"], *map(str, arguments)]
    return subprocess.run(command, check=True, stdout=subprocess.PIPE, text=True).stdout


def round_trip(label, inputs, rate, seconds, *options):
    """Encodes and decodes into the folder `label`, checks the rate, and returns the lower speed."""
    started = time.monotonic()
    huddle("encode", *inputs, "--rate", rate, "--out", f"{label}.huddle", *options)
    encoded = time.monotonic()
    huddle("decode", f"{label}.huddle", "--out", label)
    took = max(encoded - started, time.monotonic() - encoded)
    bits = 8 * os.path.getsize(f"{label}.huddle")
    print(f"{label}: {bits / seconds / 1000:.1f} of {rate} kbit/s, {seconds / took:.1f}x playback")
    assert 950 * rate * seconds <= bits <= 1000 * rate * seconds
    return seconds / took


def talk_time(label):
    """Returns each seat's seconds by its name, and the pauses' under no name."""
    rows = csv.DictReader(huddle("talk", f"{label}.huddle").splitlines())
    return {row["name"]: Decimal(row["seconds"]) for row in rows}


def read_wav(path, sample_rate):
    with wave.open(str(path)) as file:
        assert file.getparams()[:3] == (1, 2, sample_rate)
        assert os.path.getsize(path) == 44 + 2 * file.getnframes()
        return array("h", file.readframes(file.getnframes()))


def write_all(tracks, sample_rate):
    for name, samples in tracks.items():
        write_wav(f"{name}.wav", samples, sample_rate)
    return [f"{name}.wav" for name in tracks]


def snr(original, decoded):
    noise = sum((a - b) ** 2 for a, b in zip(original, decoded))
    return 10 * math.log10(sum(a * a for a in original) / noise)
