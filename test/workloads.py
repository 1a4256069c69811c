"""The large inputs that speed.py runs at a small size, and slow/largest.py in full."""
import random
import sys
from pathlib import Path

from harness import read_wav, round_trip, talk_time, write_all

sys.path.insert(0, str(Path(__file__).resolve().parents[1] / "demo"))
from make_meeting import record, write_wav


def check_long_meeting(minutes, *options):
    """The demo at 48 kHz, over and over."""
    tracks = record(48000)
    label = "".join(["long", *options])
    inputs = write_all({name: samples * (6 * minutes) for name, samples in tracks.items()}, 48000)
    assert round_trip(label, inputs, 256, 60 * minutes, *options) > 1
    assert sum(talk_time(label).values()) == 60 * minutes
    decoded = read_wav(f"{label}/6-fay.wav", 48000)
    assert len(decoded) == 60 * minutes * 48000
    assert decoded[-480000:] == decoded[480000:960000], "the repeats have drifted"


def check_most_tracks(tracks, sample_rate, seconds, *options):
    """Unrelated noise at a high rate is the slowest case, since every track earns many bits."""
    label = "".join([f"hall-{sample_rate}", *options])
    length = int(sample_rate * seconds)
    write_wav("hall.wav", random.Random(1).randbytes(2 * tracks * length), sample_rate, tracks)
    speed = round_trip(label, ["hall.wav"], 100_000, seconds, *options)
    assert len(read_wav(f"{label}/{tracks}-hall-{tracks}.wav", sample_rate)) == length
    return speed
