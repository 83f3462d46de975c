#!/usr/bin/env python3
"""Plays back harbors whose lights are many, far off or close aboard."""
import harbors
import playback

if __name__ == "__main__":
    playback.play({harbors.far_flung: 80, harbors.close_shaves: 20, harbors.crowded: 60, harbors.long_lead: 20}, [
        "refused for a hit", "far, in place", "far, at the edge", "far, behind another mark",
        "far, with a limit on the chart", "far, with a band of color", "limit longer than the chart's side",
        "label beside its light", "label with a line", "fixed", "a look-alike spoils every such chance",
        "another light crowds its ring at every remaining chance", "other questions take its time",
        "cut between scenes", "cut at the start",
    ])
