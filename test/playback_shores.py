#!/usr/bin/env python3
"""Plays back harbors with bays, quays and moles, and courses along the edge of a light's view."""
import harbors
from playback import check_lesson, play

if __name__ == "__main__":
    play([
        (harbors.in_a_bay, 10, check_lesson),
        (harbors.off_a_quay, 20, check_lesson),
        (harbors.isle_sound, 1, check_lesson),
        (harbors.interlocking, 20, check_lesson),
        (harbors.along_edges, 40, check_lesson),
    ], [
        "hidden by its own land", "hidden by another part of its coast", "land in front of another",
        "land between two parts of another", "no question fits",
    ])
