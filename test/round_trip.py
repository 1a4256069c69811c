#!/usr/bin/env python3
"""Runs the built program on the demo's meeting, and checks its files with Python's own readers."""
import csv
import math
import os
import random
import signal
import subprocess
import sys
import time
import wave
from array import array
from decimal import Decimal
from pathlib import Path

sys.path.insert(0, str(Path(__file__).resolve().parents[1] / "demo"))
from make_meeting import TURNS, record, write_wav


def huddle(*arguments):
    command = [os.environ["PROGRAM"], *map(str, arguments)]
    return subprocess.run(command, check=True, stdout=subprocess.PIPE, text=True).stdout


def round_trip(label, inputs, rate, seconds, *options):
    """Encodes and decodes into the folder `label`, checks the rate, and returns the lower speed."""
    started = time.monotonic()
    huddle("encode", *inputs, "--rate", rate, "--out", f"{label}.huddle", *options)
    encoded = time.monotonic()
    huddle("decode", f"{label}.huddle", "--out", label)
    took = max(encoded - started, time.monotonic() - encoded)
    bits = 8 * os.path.getsize(f"{label}.huddle")
    print(f"{label}: {bits / seconds / 1000:.1f} of {rate} kbit/s, {seconds / took:.1f}x playback")
    assert 950 * rate * seconds <= bits <= 1000 * rate * seconds
    return seconds / took


def read_wav(path, sample_rate):
    with wave.open(str(path)) as file:
        assert file.getparams()[:3] == (1, 2, sample_rate)
        assert os.path.getsize(path) == 44 + 2 * file.getnframes()
        return array("h", file.readframes(file.getnframes()))


def write_all(tracks, sample_rate):
    for name, samples in tracks.items():
        write_wav(f"{name}.wav", samples, sample_rate)
    return [f"{name}.wav" for name in tracks]


def snr(original, decoded):
    noise = sum((a - b) ** 2 for a, b in zip(original, decoded))
    return 10 * math.log10(sum(a * a for a in original) / noise)


def check_meeting(tracks, sample_rate, rate):
    label = f"at-{sample_rate}"
    tracks = {**tracks, "bo": tracks["bo"][:-12345]}
    assert round_trip(label, write_all(tracks, sample_rate), rate, 10) > 1

    for number, (name, original) in enumerate(tracks.items(), 1):
        decoded = read_wav(f"{label}/{number}-{name}.wav", sample_rate)
        quality = snr(original, decoded)
        print(f"  {name}: {quality:.1f} dB")
        assert len(decoded) == len(original)
        assert quality > 12
        for speaker, start, end, _ in TURNS:
            if speaker == name:
                turn = slice(int(start * sample_rate), int(end * sample_rate))
                speaking = snr(original[turn], decoded[turn])
                print(f"    while speaking: {speaking:.1f} dB")
                assert speaking > 25

        # A track that was a sample out of step would match better if it were moved.
        assert quality > max(snr(original[1:], decoded), snr(original, decoded[1:]))

    turns = list(csv.DictReader(Path(label, "timeline.csv").read_text().splitlines()))
    for speaker, start, end in [("anna", 0.02, 3), ("eli", 3.52, 6), ("cy", 7.02, 10)]:
        leaders = [t["name"] for t in turns if float(t["start"]) < end and float(t["end"]) > start]
        assert leaders == [speaker], leaders

    # Cy and Eli are both in the middle of a syllable. A seat that hears both may earn bits too.
    rows = csv.DictReader(huddle("inspect", f"{label}.huddle").splitlines())
    direct = [row["track"] for row in rows if row["start"] == "6.120" and row["role"] != "copy"]
    assert "3" in direct and "5" in direct and len(direct) < 6, direct


def talk_time(label):
    """Returns each seat's seconds by its name, and the pauses' under no name."""
    rows = csv.DictReader(huddle("talk", f"{label}.huddle").splitlines())
    return {row["name"]: Decimal(row["seconds"]) for row in rows}


def check_talk_time(tracks):
    """Dee sits by a fan, and Bo's microphone is turned up 12 dB. Neither says anything."""
    rng = random.Random(1)
    fan = array("h", (sample + rng.randint(-1500, 1500) for sample in tracks["dee"]))
    loud = array("h", (4 * sample for sample in tracks["bo"]))
    inputs = write_all({**tracks, "bo": loud, "dee": fan}, 16000)
    round_trip("room", inputs, 96, 10, "--speech", "--trim", "2=-12")
    spoken = talk_time("room")
    assert spoken["bo"] == spoken["dee"] == spoken["fay"] == 0, spoken

    # Eli and Cy overlap for a second, which counts once.
    assert (spoken["anna"], spoken[""], spoken["eli"] + spoken["cy"]) == (3, 0.5, 6.5), spoken
    assert spoken["eli"] >= 2.5 and spoken["cy"] >= 3, spoken


def with_rumble(samples, rng):
    y = z = 0
    rumbling = array("h")
    for sample in samples:
        y = 0.98 * y + rng.gauss(0, 1)
        z = 0.98 * z + y
        rumbling.append(sample + round(z / 2))
    return rumbling


def expect_talk_time(tracks, sample_rate, pauses, tolerance):
    """Compares with the times that the plain demo has always had."""
    cy, eli = {16000: ("3.84", "2.66"), 48000: ("3.42", "3.08")}[sample_rate]
    expected = {"anna": "3", "cy": cy, "eli": eli, "": pauses}
    huddle("encode", *write_all(tracks, sample_rate), "--rate", 96, "--speech", "--out", "s.huddle")
    spoken = talk_time("s")
    for name, seconds in spoken.items():
        assert abs(seconds - Decimal(expected.get(name, 0))) <= Decimal(tolerance), spoken


def check_rumble(tracks):
    """The demo goes on with 20 seconds of hiss, and Dee's seat or all of them hear a rumble."""
    rng = random.Random(1)
    plain = {
        name: samples + array("h", (round(rng.uniform(-8, 8)) for _ in range(20 * 16000)))
        for name, samples in tracks.items()
    }
    rumbling = {name: with_rumble(samples, rng) for name, samples in plain.items()}
    for room in {**plain, "dee": rumbling["dee"]}, rumbling:
        expect_talk_time(room, 16000, "20.5", tolerance="0.5")


def check_lively_room(tracks):
    """Each seat also hears the room, too late for a copy to explain, so the listeners earn bits."""
    room = [sum(samples) // 16 for samples in zip(*tracks.values())]
    lively = {
        name: array("h", map(sum, zip(samples, [0] * (300 * number) + room)))
        for number, (name, samples) in enumerate(tracks.items(), 1)
    }
    inputs = write_all(lively, 16000)
    round_trip("lively", inputs, 96, 10)
    round_trip("clear", inputs, 96, 10, "--leader-bits", 5)

    # Each speaks alone at these times.
    for number, name, start, end in [(1, "anna", 0, 3), (5, "eli", 4, 6), (3, "cy", 8, 10)]:
        turn = slice(start * 16000, end * 16000)
        before, after = (
            snr(lively[name][turn], read_wav(f"{label}/{number}-{name}.wav", 16000)[turn])
            for label in ["lively", "clear"]
        )
        print(f"  {name}: {before:.1f} dB, and {after:.1f} dB with five bits")
        assert after > max(35, before + 6)


def check_long_meeting(tracks, minutes, *options):
    label = "".join(["long", *options])
    inputs = write_all({name: samples * (6 * minutes) for name, samples in tracks.items()}, 48000)
    assert round_trip(label, inputs, 256, 60 * minutes, *options) > 1
    assert sum(talk_time(label).values()) == 60 * minutes
    decoded = read_wav(f"{label}/6-fay.wav", 48000)
    assert len(decoded) == 60 * minutes * 48000
    assert decoded[-480000:] == decoded[480000:960000], "the repeats have drifted"


def check_most_tracks(tracks, sample_rate, seconds, *options):
    """Unrelated noise at a high rate is the slowest case, since every track earns many bits."""
    label = "".join([f"hall-{sample_rate}", *options])
    length = int(sample_rate * seconds)
    write_wav("hall.wav", random.Random(1).randbytes(2 * tracks * length), sample_rate, tracks)
    speed = round_trip(label, ["hall.wav"], 100_000, seconds, *options)
    assert len(read_wav(f"{label}/{tracks}-hall-{tracks}.wav", sample_rate)) == length
    return speed


def check_interruption():
    """The input is a pipe that stalls halfway, so the signal always finds the program at work."""
    os.mkfifo("pipe")
    process = subprocess.Popen([os.environ["PROGRAM"], "decode", "pipe", "--out", "stopped"])
    with open("pipe", "wb") as pipe:
        pipe.write(Path("long.huddle").read_bytes()[:2_000_000])
        pipe.flush()
        assert os.listdir("stopped") == ["huddle-unfinished"]
        process.send_signal(signal.SIGTERM)
        assert process.wait(30) == -signal.SIGTERM
    assert os.listdir("stopped") == []


if __name__ == "__main__":
    demo = record(16000)
    check_meeting(demo, 16000, 96)
    check_talk_time(demo)
    expect_talk_time(demo, 16000, "0.5", tolerance="0.1")
    check_rumble(demo)
    check_lively_room(demo)
    studio = record(48000)
    check_meeting(studio, 48000, 256)
    expect_talk_time(studio, 48000, "0.5", tolerance="0.1")
    check_long_meeting(studio, minutes=2)
    check_most_tracks(255, 48000, seconds=0.6)  # slow/largest.py times this, on an optimized build.
    check_interruption()
