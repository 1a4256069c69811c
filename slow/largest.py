#!/usr/bin/env python3
"""Times $PROGRAM, an optimized build, on the largest inputs. Run it in an empty folder with 8 GB free."""
import sys
from pathlib import Path

sys.path.insert(0, str(Path(__file__).resolve().parents[1] / "test"))
from workloads import check_long_meeting, check_most_tracks

for options in [], ["--speech"], ["--speech", "--leader-bits=5"]:
    check_long_meeting(60, *options)

    # The search for delays is at its slowest just under 32 kHz.
    for tracks, sample_rate in (255, 31_999), (255, 48_000), (32, 384_000):
        assert check_most_tracks(tracks, sample_rate, 4, *options) > 1
