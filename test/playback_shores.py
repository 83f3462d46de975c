#!/usr/bin/env python3
"""Plays back harbors with bays, quays and moles, and courses along the edge of a light's view."""
import harbors
import playback

if __name__ == "__main__":
    playback.play({
        harbors.in_a_bay: 10, harbors.off_a_quay: 20, harbors.isle_sound: 1, harbors.interlocking: 20,
        harbors.along_edges: 40,
    }, [
        "hidden by its own land", "hidden by another part of its coast", "land in front of another",
        "land between two parts of another", "no question fits",
    ])
