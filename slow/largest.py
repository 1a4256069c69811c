#!/usr/bin/env python3
"""Times $PROGRAM, an optimized build, on the largest inputs. Run it in an empty folder with 5 GB free."""
import sys
from pathlib import Path

sys.path.insert(0, str(Path(__file__).resolve().parents[1] / "test"))
from round_trip import check_long_meeting, check_most_tracks, record

check_long_meeting(record(48000), minutes=60)
assert check_most_tracks(seconds=4) > 1
