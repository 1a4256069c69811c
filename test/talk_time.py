#!/usr/bin/env python3
"""Checks the demo's talk time, as it is, beside a fan and under a rumble."""
import random
import sys
from array import array
from decimal import Decimal
from pathlib import Path

from harness import huddle, round_trip, talk_time, write_all

sys.path.insert(0, str(Path(__file__).resolve().parents[1] / "demo"))
from make_meeting import record


def expect_talk_time(tracks, sample_rate, pauses, tolerance):
    """Compares with the times that the plain demo has always had."""
    cy, eli = {16000: ("3.84", "2.66"), 48000: ("3.42", "3.08")}[sample_rate]
    expected = {"anna": "3", "cy": cy, "eli": eli, "": pauses}
    huddle("encode", *write_all(tracks, sample_rate), "--rate", 96, "--speech", "--out", "s.huddle")
    spoken = talk_time("s")
    for name, seconds in spoken.items():
        assert abs(seconds - Decimal(expected.get(name, 0))) <= Decimal(tolerance), spoken


def check_fan_and_trim(tracks):
    """Dee sits by a fan, and Bo's microphone is turned up 12 dB. Neither says anything."""
    rng = random.Random(1)
    fan = array("h", (sample + rng.randint(-1500, 1500) for sample in tracks["dee"]))
    loud = array("h", (4 * sample for sample in tracks["bo"]))
    inputs = write_all({**tracks, "bo": loud, "dee": fan}, 16000)
    round_trip("room", inputs, 96, 10, "--speech", "--trim", "2=-12")
    spoken = talk_time("room")
    assert spoken["bo"] == spoken["dee"] == spoken["fay"] == 0, spoken

    # Eli and Cy overlap for a second, which counts once.
    assert (spoken["anna"], spoken[""], spoken["eli"] + spoken["cy"]) == (3, 0.5, 6.5), spoken
    assert spoken["eli"] >= 2.5 and spoken["cy"] >= 3, spoken


def with_rumble(samples, rng):
    y = z = 0
    rumbling = array("h")
    for sample in samples:
        y = 0.98 * y + rng.gauss(0, 1)
        z = 0.98 * z + y
        rumbling.append(sample + round(z / 2))
    return rumbling


def check_rumble(tracks):
    """The demo goes on with 20 seconds of hiss, and Dee's seat or all of them hear a rumble."""
    rng = random.Random(1)
    plain = {
        name: samples + array("h", (round(rng.uniform(-8, 8)) for _ in range(20 * 16000)))
        for name, samples in tracks.items()
    }
    rumbling = {name: with_rumble(samples, rng) for name, samples in plain.items()}
    for room in {**plain, "dee": rumbling["dee"]}, rumbling:
        expect_talk_time(room, 16000, "20.5", tolerance="0.5")


if __name__ == "__main__":
    demo = record(16000)
    expect_talk_time(demo, 16000, "0.5", tolerance="0.1")
    expect_talk_time(record(48000), 48000, "0.5", tolerance="0.1")
    check_fan_and_trim(demo)
    check_rumble(demo)
