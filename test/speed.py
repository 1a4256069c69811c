#!/usr/bin/env python3
"""Checks that a long meeting beats playback, and that the largest table comes back."""
from workloads import check_long_meeting, check_most_tracks

if __name__ == "__main__":
    check_long_meeting(minutes=2)
    check_most_tracks(255, 48000, seconds=0.6)  # slow/largest.py times this, on an optimized build.
