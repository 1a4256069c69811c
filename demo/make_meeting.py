"""Writes a made-up meeting to try huddle on: python3 demo/make_meeting.py FOLDER

Six people sit at a table, and three of them babble in turn, with some overlap. Each microphone
hears every voice directly and off the ceiling, and has some noise of its own.
"""
import math
import random
import sys
import wave
from array import array
from pathlib import Path

SECONDS = 10
SPEED_OF_SOUND = 343
MOUTH_TO_MICROPHONE = 0.25
CEILING = 1.8
SEATS = {
    "anna": (0, 0), "bo": (0.9, 0), "cy": (1.8, 0),
    "dee": (0, 1.3), "eli": (0.9, 1.3), "fay": (1.8, 1.3),
}

# Who speaks, from when to when, and at what pitch.
TURNS = [("anna", 0, 3, 200), ("eli", 3.5, 7, 110), ("cy", 6, 10, 150)]
VOWELS = [(730, 1090), (530, 1840), (300, 2200), (570, 840), (320, 900)]


def resonate(sound, hertz, sample_rate):
    decay = math.exp(-math.pi * 110 / sample_rate)
    ring = 2 * decay * math.cos(math.tau * hertz / sample_rate)
    out = [0.0, 0.0]
    for value in sound:
        out.append(value + ring * out[-1] - decay * decay * out[-2])
    return out[2:]


def syllable(rng, pitch, sample_rate):
    size = sample_rate // 4
    glide = rng.uniform(-0.2, 0.2)
    phase, buzz = 0.0, []
    for i in range(size):
        phase += pitch * (1 + glide * i / size) / sample_rate
        buzz.append(phase % 1 - 0.5 + rng.gauss(0, 0.05))
    for hertz in rng.choice(VOWELS):
        buzz = resonate(buzz, hertz, sample_rate)
    gain = rng.uniform(6000, 14000) / max(map(abs, buzz))
    return [gain * math.sin(math.pi * i / size) * value for i, value in enumerate(buzz)]


def record(sample_rate):
    """Returns each seat's samples, by its name."""
    rng = random.Random(1)
    tracks = {name: [rng.uniform(-8, 8) for _ in range(SECONDS * sample_rate)] for name in SEATS}
    for speaker, start, end, pitch in TURNS:
        voice = [v for _ in range(int(4 * (end - start))) for v in syllable(rng, pitch, sample_rate)]
        for name, track in tracks.items():
            apart = math.dist(SEATS[speaker], SEATS[name])
            for height, kept in [(MOUTH_TO_MICROPHONE, 1), (2 * CEILING, 0.2)]:
                path = math.hypot(apart, height)
                gain = kept * MOUTH_TO_MICROPHONE / path
                at = round((start + path / SPEED_OF_SOUND) * sample_rate)
                span = slice(at, at + len(voice))
                track[span] = [old + gain * new for old, new in zip(track[span], voice)]
    return {name: array("h", map(round, track)) for name, track in tracks.items()}


def write_wav(path, samples, sample_rate, channels=1):
    with wave.open(str(path), "wb") as file:
        file.setparams((channels, 2, sample_rate, 0, "NONE", ""))
        file.writeframes(samples)


if __name__ == "__main__":
    folder = Path(sys.argv[1])
    folder.mkdir(parents=True)
    for name, samples in record(16000).items():
        write_wav(folder / f"{name}.wav", samples, 16000)
