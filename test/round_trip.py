#!/usr/bin/env python3
"""Encodes and decodes the demo's meeting, and checks its files with Python's own readers."""
import csv
import sys
from array import array
from pathlib import Path

from harness import huddle, read_wav, round_trip, snr, write_all

sys.path.insert(0, str(Path(__file__).resolve().parents[1] / "demo"))
from make_meeting import TURNS, record


def check_meeting(tracks, sample_rate, rate):
    label = f"at-{sample_rate}"
    tracks = {**tracks, "bo": tracks["bo"][:-12345]}
    assert round_trip(label, write_all(tracks, sample_rate), rate, 10) > 1

    for number, (name, original) in enumerate(tracks.items(), 1):
        decoded = read_wav(f"{label}/{number}-{name}.wav", sample_rate)
        quality = snr(original, decoded)
        print(f"  {name}: {quality:.1f} dB")
        assert len(decoded) == len(original)
        assert quality > 12
        for speaker, start, end, _ in TURNS:
            if speaker == name:
                turn = slice(int(start * sample_rate), int(end * sample_rate))
                speaking = snr(original[turn], decoded[turn])
                print(f"    while speaking: {speaking:.1f} dB")
                assert speaking > 25

        # A track that was a sample out of step would match better if it were moved.
        assert quality > max(snr(original[1:], decoded), snr(original, decoded[1:]))

    turns = list(csv.DictReader(Path(label, "timeline.csv").read_text().splitlines()))
    for speaker, start, end in [("anna", 0.02, 3), ("eli", 3.52, 6), ("cy", 7.02, 10)]:
        leaders = [t["name"] for t in turns if float(t["start"]) < end and float(t["end"]) > start]
        assert leaders == [speaker], leaders

    # Cy and Eli are both in the middle of a syllable. A seat that hears both may earn bits too.
    rows = csv.DictReader(huddle("inspect", f"{label}.huddle").splitlines())
    direct = [row["track"] for row in rows if row["start"] == "6.120" and row["role"] != "copy"]
    assert "3" in direct and "5" in direct and len(direct) < 6, direct


def check_lively_room(tracks):
    """Each seat also hears the room, too late for a copy to explain, so the listeners earn bits."""
    room = [sum(samples) // 16 for samples in zip(*tracks.values())]
    lively = {
        name: array("h", map(sum, zip(samples, [0] * (300 * number) + room)))
        for number, (name, samples) in enumerate(tracks.items(), 1)
    }
    inputs = write_all(lively, 16000)
    round_trip("lively", inputs, 96, 10)
    round_trip("clear", inputs, 96, 10, "--leader-bits", 5)

    # Each speaks alone at these times.
    for number, name, start, end in [(1, "anna", 0, 3), (5, "eli", 4, 6), (3, "cy", 8, 10)]:
        turn = slice(start * 16000, end * 16000)
        before, after = (
            snr(lively[name][turn], read_wav(f"{label}/{number}-{name}.wav", 16000)[turn])
            for label in ["lively", "clear"]
        )
        print(f"  {name}: {before:.1f} dB, and {after:.1f} dB with five bits")
        assert after > max(35, before + 6)


if __name__ == "__main__":
    demo = record(16000)
    check_meeting(demo, 16000, 96)
    check_meeting(record(48000), 48000, 256)
    check_lively_room(demo)
