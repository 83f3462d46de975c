#!/usr/bin/env python3
"""Plays back harbors whose lights are many, far off or close aboard."""
import harbors
from playback import check_chart_alone, check_lesson, play

if __name__ == "__main__":
    play([
        (harbors.far_flung, 80, check_lesson),
        (harbors.close_shaves, 20, check_lesson),
        (harbors.crowded, 60, check_chart_alone),
        (harbors.long_lead, 20, check_chart_alone),
    ], [
        "refused for a hit", "far, in place", "far, at the edge", "far, behind another mark",
        "far, with a limit on the chart", "far, with a band of color", "limit longer than the chart's side",
        "label beside its light", "label with a line", "fixed", "a look-alike spoils every such chance",
        "another light crowds its ring at every remaining chance", "other questions take its time",
        "cut between scenes", "cut at the start",
    ])
