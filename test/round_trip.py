#!/usr/bin/env python3
"""Runs the built program on the demo's meeting, and checks its files with Python's own readers."""
import csv
import math
import os
import random
import signal
import subprocess
import sys
import time
import wave
from array import array
from pathlib import Path

sys.path.insert(0, str(Path(__file__).resolve().parents[1] / "demo"))
from make_meeting import TURNS, record, write_wav


def huddle(*arguments):
    command = [os.environ["PROGRAM"], *map(str, arguments)]
    return subprocess.run(command, check=True, stdout=subprocess.PIPE, text=True).stdout


def round_trip(label, inputs, rate, seconds):
    """Encodes and decodes into the folder `label`, checks the rate, and returns the speed."""
    started = time.monotonic()
    huddle("encode", *inputs, "--rate", rate, "--out", f"{label}.huddle")
    huddle("decode", f"{label}.huddle", "--out", label)
    took = time.monotonic() - started
    bits = 8 * os.path.getsize(f"{label}.huddle")
    print(f"{label}: {bits / seconds / 1000:.1f} of {rate} kbit/s, {seconds / took:.1f}x playback")
    assert 950 * rate * seconds <= bits <= 1000 * rate * seconds
    return seconds / took


def read_wav(path, sample_rate):
    with wave.open(str(path)) as file:
        assert file.getparams()[:3] == (1, 2, sample_rate)
        assert os.path.getsize(path) == 44 + 2 * file.getnframes()
        return array("h", file.readframes(file.getnframes()))


def write_all(tracks, sample_rate):
    for name, samples in tracks.items():
        write_wav(f"{name}.wav", samples, sample_rate)
    return [f"{name}.wav" for name in tracks]


def snr(original, decoded):
    noise = sum((a - b) ** 2 for a, b in zip(original, decoded))
    return 10 * math.log10(sum(a * a for a in original) / noise)


def check_meeting(tracks, sample_rate, rate):
    label = f"at-{sample_rate}"
    tracks = {**tracks, "bo": tracks["bo"][:-12345]}
    assert round_trip(label, write_all(tracks, sample_rate), rate, 10) > 1

    for number, (name, original) in enumerate(tracks.items(), 1):
        decoded = read_wav(f"{label}/{number}-{name}.wav", sample_rate)
        quality = snr(original, decoded)
        print(f"  {name}: {quality:.1f} dB")
        assert len(decoded) == len(original)
        assert quality > 12
        for speaker, start, end, _ in TURNS:
            if speaker == name:
                turn = slice(int(start * sample_rate), int(end * sample_rate))
                speaking = snr(original[turn], decoded[turn])
                print(f"    while speaking: {speaking:.1f} dB")
                assert speaking > 25

        # A track that was a sample out of step would match better if it were moved.
        assert quality > max(snr(original[1:], decoded), snr(original, decoded[1:]))

    turns = list(csv.DictReader(Path(label, "timeline.csv").read_text().splitlines()))
    for speaker, start, end in [("anna", 0.02, 3), ("eli", 3.52, 6), ("cy", 7.02, 10)]:
        leaders = [t["name"] for t in turns if float(t["start"]) < end and float(t["end"]) > start]
        assert leaders == [speaker], leaders

    # Cy and Eli are both in the middle of a syllable. A seat that hears both may earn bits too.
    rows = csv.DictReader(huddle("inspect", f"{label}.huddle").splitlines())
    direct = [row["track"] for row in rows if row["start"] == "6.120" and row["role"] != "copy"]
    assert "3" in direct and "5" in direct and len(direct) < 6, direct


def check_long_meeting(tracks, minutes):
    inputs = write_all({name: samples * (6 * minutes) for name, samples in tracks.items()}, 48000)
    assert round_trip("long", inputs, 256, 60 * minutes) > 1
    decoded = read_wav("long/6-fay.wav", 48000)
    assert len(decoded) == 60 * minutes * 48000
    assert decoded[-480000:] == decoded[480000:960000], "the repeats have drifted"


def check_most_tracks(seconds):
    """Unrelated noise at a high rate is the slowest case, since every track earns many bits."""
    length = int(48000 * seconds)
    write_wav("hall.wav", random.Random(1).randbytes(2 * 255 * length), 48000, channels=255)
    speed = round_trip("hall", ["hall.wav"], 100_000, seconds)
    assert len(read_wav("hall/255-hall-255.wav", 48000)) == length
    return speed


def check_interruption():
    """The input is a pipe that stalls halfway, so the signal always finds the program at work."""
    os.mkfifo("pipe")
    process = subprocess.Popen([os.environ["PROGRAM"], "decode", "pipe", "--out", "stopped"])
    with open("pipe", "wb") as pipe:
        pipe.write(Path("long.huddle").read_bytes()[:2_000_000])
        pipe.flush()
        assert os.listdir("stopped") == ["huddle-unfinished"]
        process.send_signal(signal.SIGTERM)
        assert process.wait(30) == -signal.SIGTERM
    assert os.listdir("stopped") == []


if __name__ == "__main__":
    check_meeting(record(16000), 16000, 96)
    studio = record(48000)
    check_meeting(studio, 48000, 256)
    check_long_meeting(studio, minutes=2)
    check_most_tracks(seconds=0.6)  # slow/largest.py times this, on an optimized build.
    check_interruption()
