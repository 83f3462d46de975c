#!/usr/bin/env python3
"""Plays back straight and winding courses among islands. HARBORS in the environment says how many winding ones."""
import os

import harbors
from playback import check_lesson, play

if __name__ == "__main__":
    play([
        (harbors.in_lanes, 20, check_lesson),
        (harbors.winding, int(os.environ.get("HARBORS", 40)), check_lesson),
    ], [
        "asked in_lanes", "asked winding", "asked to port", "asked to starboard", "asked in a sector",
        "shown from land", "hidden by range", "hidden by land", "hidden by a dark sector",
        "tower, with its light hidden by range", "tower, with its light hidden by a dark sector",
        "never visible", "never in the picture in one color for long enough", "question dropped",
        "0 written", "1 written", "2 written", "3 written",
    ])
