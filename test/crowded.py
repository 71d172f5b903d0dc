#!/usr/bin/env python3
"""Checks that looking for oversize strokes doesn't slow a crowded animation."""
import json
import os
import pathlib
import random
import resource
import subprocess

PROGRAM = os.environ["PROGRAM"]
HALL = json.loads((pathlib.Path(__file__).parent.parent / "examples" / "hall.json").read_text())
FRAMES = 40
BACKDROP = '<path d="M0 0H4000V4000H0z M9 9H3991V3991H9z" data-importance="%d"/>'


def processor_time(tolerance, points_per_frame):
    show = {**HALL, "tolerance": tolerance, "points_per_frame": points_per_frame}
    pathlib.Path("show.json").write_text(json.dumps(show))
    before = resource.getrusage(resource.RUSAGE_CHILDREN).ru_utime
    report = subprocess.check_output([PROGRAM, "check", "show.json"] + ["a.svg"] * FRAMES, text=True)
    return resource.getrusage(resource.RUSAGE_CHILDREN).ru_utime - before, report


def expect_quick(name, tolerance, shapes):
    """Strokes that are crowded out should cost little more than reading, ordering and reporting them.
    A frame of one point does all of that too, but traces next to nothing. Returns the report."""
    pathlib.Path("a.svg").write_text(f'<svg viewBox="0 0 4000 4000" stroke="red">{"".join(shapes)}</svg>')
    baseline, _ = processor_time(tolerance, 1)
    crowded, report = processor_time(tolerance, 2000)
    assert crowded < 3 * baseline, (name, crowded, baseline)
    return report


def random_shape(rng):
    x, y = rng.randint(1000, 3000), rng.randint(1000, 3000)
    outline = rng.choice([f"M{x} 500v3000", f"M{x} {y}h700v700z", f"M{x} {y}q500 900 900 0m0 50h-900"])
    return f'<path d="{outline}" data-importance="{rng.randint(0, 1)}"/>'


# There are fewer or more strokes than the planner tries at first. Backdrops are anywhere in the file,
# and have any rank.
for seed in range(6):
    rng = random.Random(seed)
    shapes = [random_shape(rng) for _ in range(rng.randint(3000, 6000))]
    for _ in range(seed % 3):
        shapes.insert(rng.choice([0, 3, len(shapes)]), BACKDROP % rng.randint(-1, 2))
    expect_quick(seed, rng.choice([64, 128, 256]), shapes)

lines = [f'<path d="M400 {y}h3200"/>' for y in range(4000)]
for backdrops in [[], [BACKDROP % 0]]:
    report = expect_quick(backdrops, 64, backdrops + lines)
    assert report.count(": 2 of 400") == FRAMES, report[:200]
