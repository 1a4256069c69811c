#!/usr/bin/env python3
"""Compares the built program with a slow model of speech and talk time, in exact arithmetic."""
import os
import random
from array import array
from fractions import Fraction
from itertools import groupby
from pathlib import Path

from harness import huddle, read_wav, write_all


def energy(samples):
    return sum(s * s for s in samples) - sum(samples) ** 2 // len(samples) if samples else 0


def treble(samples, side):
    """Each sample counts around the average of itself and `side` more each way, if it has those."""
    width = 2 * side + 1
    windows = [samples[first:first + width] for first in range(len(samples) - width + 1)]
    return sum((width * window[side] - sum(window)) ** 2 for window in windows) // width ** 2


def with_backgrounds(values, full_frames):
    full = values[:full_frames]
    stretches = [full[first:first + 500] for first in range(0, len(full), 500)] or [[]]
    if len(stretches) > 1 and len(stretches[-1]) < 500:
        stretches[-2:] = [stretches[-2] + stretches[-1]]
    floors = [sorted(stretch)[len(stretch) // 20] if stretch else 0 for stretch in stretches]
    return [(value, floors[min(i // 500, len(floors) - 1)]) for i, value in enumerate(values)]


def readings(samples, sample_rate, frames):
    """Whether the track is live, and its level, in each of the meeting's frames."""
    size = sample_rate // 50
    parts = [samples[frame * size:][:size] for frame in range(frames)]
    full = len(samples) // size
    trebles = with_backgrounds([treble(part, sample_rate // 1000) for part in parts], full)
    energies = with_backgrounds([energy(part) for part in parts], full)
    return list(zip((t > 8 * b for t, b in trebles), (max(e - b, 0) for e, b in energies)))


def pauses_in(heard):
    pauses = []
    for is_quiet, run in groupby(not any(live for live, _ in frame) for frame in heard):
        size = len(list(run))
        is_at_an_end = not pauses or len(pauses) + size == len(heard)
        pauses += [is_quiet and (size >= 25 or is_at_an_end)] * size
    return pauses


def leaders_in(heard, pauses, trims):
    leader, leaders, ahead = 0, [], []
    for number, frame in enumerate(heard):
        # These are the trimmed levels to the tenth power, which keeps them whole.
        powers = [level ** 10 * 10 ** (40 + trim) for (_, level), trim in zip(frame, trims)]
        live = [track for track, (is_live, _) in enumerate(frame) if is_live]
        challenger = max(live, key=lambda track: powers[track], default=None)
        ahead.append(challenger if live and powers[challenger] > powers[leader] else None)
        if live and (number == 0 or pauses[number - 1] or ahead[-5:] == [challenger] * 5
                     or powers[challenger] > 3 ** 10 * powers[leader]):
            leader = challenger
        leaders.append(leader)
    return leaders


def seconds(ms):
    return f"{ms // 1000}.{ms % 1000:03}"


def talk_time(rows, names):
    """Takes the timeline's rows as (start, end, track), in milliseconds."""
    totals = [sum(b - a for a, b, track in rows if track == t) for t in range(len(names) + 1)]
    turns = []
    for start, end, track in rows:
        if track == 0 or end - start < 300:
            continue
        if turns and turns[-1][2] == track and start - turns[-1][1] < 3000:
            start = turns.pop()[0]
        turns.append((start, end, track))

    lines = ["track,name,seconds,percent,turns,longest"]
    for track, name in enumerate(names, 1):
        percent = int(Fraction(100 * totals[track], sum(totals[1:]) or 1) + Fraction(1, 2))
        lengths = [end - start for start, end, seat in turns if seat == track]
        longest = seconds(max(lengths, default=0))
        lines.append(f"{track},{name},{seconds(totals[track])},{percent},{len(lengths)},{longest}")
    return lines + [f"0,,{seconds(totals[0])},,,"]


def make_tracks(rng, size):
    """Has few heights, so that levels tie, and lengths that are near the rules' limits."""
    longest = rng.choice([1, 19, 60, 499, 500, 999, 1000, 1001, 1499, 1500, 1730])
    tracks = {f"seat{number}": array("h") for number in range(rng.randint(1, 4))}
    hums = [rng.choice([0, 1, 2, 10]) for _ in tracks]
    while len(tracks["seat0"]) < (longest + 1) * size:
        frames = rng.choice([1, 1, 2, 4, 5, 6, 14, 15, 24, 25, 149, 150])
        is_quiet = rng.random() < 0.35
        hums[rng.randrange(len(hums))] = rng.choice([0, 1, 2, 10])
        for samples, hum in zip(tracks.values(), hums):
            height = hum if is_quiet else rng.choice([hum, 3, 6, 10, 20, 20, 30, 100, 30000])
            samples.extend([500 + height * (-1) ** i for i in range(size)] * frames)

    for number, samples in enumerate(tracks.values()):
        frames = longest if number == len(tracks) - 1 else rng.choice([0, longest, longest // 2])
        del samples[frames * size + rng.choice([0, 0, 1, size - 1]):]
    return tracks


def add_slopes(rng, tracks, size):
    """A slope has energy but no treble, so it changes a track's level and not whether it's live."""
    for samples in tracks.values():
        for i in range(len(samples)):
            if i % size == 0:
                slope = rng.choice([0, 1, -3, 20])
            samples[i] += slope * (i % size)


def check(seed, leader_bits=None, has_slopes=False):
    rng = random.Random(seed)
    sample_rate = rng.choice([1000, 1050, 1099])
    size = sample_rate // 50
    tracks = make_tracks(rng, size)
    if has_slopes:
        add_slopes(rng, tracks, size)
    trims = [rng.choice([0, 0, 0, -40, -20, -7, 3, 20, 40]) for _ in tracks]
    length = max(map(len, tracks.values()))
    frames = -(-length // size)
    heard = list(zip(*(readings(samples, sample_rate, frames) for samples in tracks.values())))
    pauses = pauses_in(heard)
    leaders = leaders_in(heard, pauses, trims)

    def time_at(frame):
        return -(-1000 * min(frame * size, length) // sample_rate)

    rows, first = [], 0
    for track, run in groupby(0 if p else leader + 1 for p, leader in zip(pauses, leaders)):
        assert track == 0 or heard[first][track - 1][0], "a row begins where its seat isn't live"
        end = first + len(list(run))
        rows.append((time_at(first), time_at(end), track))
        first = end

    rate, options = 14 if frames > 50 else 60, []
    if leader_bits:
        rate, options = rate + 2 * leader_bits, ["--leader-bits", leader_bits]
    trim = ",".join(f"{number}={decibels}" for number, decibels in enumerate(trims, 1))
    inputs, out = write_all(tracks, sample_rate), f"model-{seed}-{leader_bits}-{has_slopes}"
    huddle("encode", *inputs, "--rate", rate, "--speech", "--trim", trim, *options,
           "--out", "model.huddle")
    assert 8 * os.path.getsize("model.huddle") * sample_rate <= 1000 * rate * length

    huddle("decode", "model.huddle", "--out", out)
    names = ["", *tracks]
    assert Path(out, "timeline.csv").read_text().splitlines()[1:] == [
        f"{seconds(start)},{seconds(end)},{track},{names[track]}" for start, end, track in rows
    ]
    for number, (name, samples) in enumerate(tracks.items(), 1):
        assert len(read_wav(f"{out}/{number}-{name}.wav", sample_rate)) == len(samples)

    listed = [row.split(",") for row in huddle("inspect", "model.huddle").splitlines()]
    assert [int(row[1]) - 1 for row in listed if row[2] == "leader"] == leaders
    if leader_bits:
        assert all(int(row[3]) >= leader_bits for row in listed if row[2] == "leader")
    assert huddle("talk", "model.huddle").splitlines() == talk_time(rows, list(tracks))


if __name__ == "__main__":
    for seed in range(150):
        print("seed", seed)
        check(seed)
        check(seed, leader_bits=2 + seed % 15)
        if seed % 3 == 0:
            check(seed, has_slopes=True)
