#!/usr/bin/env python3
"""Checks that looking for oversize strokes doesn't slow a crowded animation."""
import json
import os
import pathlib
import resource
import subprocess

PROGRAM = os.environ["PROGRAM"]
HALL = json.loads((pathlib.Path(__file__).parent.parent / "examples" / "hall.json").read_text())
FRAMES = 40


def processor_time(points_per_frame):
    show = {**HALL, "tolerance": 64, "points_per_frame": points_per_frame}
    pathlib.Path("show.json").write_text(json.dumps(show))
    before = resource.getrusage(resource.RUSAGE_CHILDREN).ru_utime
    report = subprocess.check_output([PROGRAM, "check", "show.json"] + ["a.svg"] * FRAMES, text=True)
    return resource.getrusage(resource.RUSAGE_CHILDREN).ru_utime - before, report


lines = "".join(f'<path d="M400 {y}h3200"/>' for y in range(4000))
for backdrop in ["", '<rect width="4000" height="4000"/>']:
    pathlib.Path("a.svg").write_text(f'<svg viewBox="0 0 4000 4000" stroke="red">{backdrop}{lines}</svg>')

    # A frame of one point reads, orders and reports the same strokes, but traces next to nothing.
    baseline, _ = processor_time(1)
    crowded, report = processor_time(2000)
    assert report.count(": 2 of 400") == FRAMES, report[:200]
    assert crowded < 3 * baseline, (backdrop, crowded, baseline)
