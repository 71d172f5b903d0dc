#!/usr/bin/env python3
"""Runs the built program at its limits: the most frames, the most points and the largest picture."""
import json
import os
import pathlib
import random
import subprocess

PROGRAM = os.environ["PROGRAM"]
SMALL = json.loads(pathlib.Path(__file__).with_name("small.json").read_text())


def write_show(points_per_frame, frames, **settings):
    show = {**SMALL, "points_per_frame": points_per_frame, "frames": frames, **settings}
    pathlib.Path("show.json").write_text(json.dumps(show))


def dash(x, y):
    return {"colors": ["#ff8000"], "points": [[x, y], [x + 500, y + 300]]}


# The stream is saved even if nobody reads the report, as with `| head`.
write_show(50, [{"strokes": [dash(0, 0)]}] * 65535)
with subprocess.Popen([PROGRAM, "pack", "show.json", "-o", "long.ild"], stdout=subprocess.PIPE) as run:
    run.stdout.close()
assert run.returncode == 141, run.returncode
assert os.path.getsize("long.ild") == 65535 * (32 + 50 * 8) + 32

rng = random.Random(1)
crowd = [dash(rng.randint(-32000, 32000), rng.randint(-32000, 32000)) for _ in range(100_000)]
write_show(65535, [{"strokes": crowd}])
report = subprocess.check_output([PROGRAM, "pack", "show.json", "-o", "wide.ild"], text=True)
assert os.path.getsize("wide.ild") == 32 + 65535 * 8 + 32
kept = int(report.splitlines()[1].split()[2])
assert kept > 3000 and kept + report.count("dropped") == len(crowd), kept

subprocess.check_call([PROGRAM, "preview", "show.json", "-o", "wide.png", "--size", "2048", "--overlay"])

# On these mirrors every dash is tried with pauses, and then flown.
sluggish = {"hertz": 400, "damping_percent": 150}
write_show(65535, [{"strokes": crowd}], mirrors={"x": sluggish, "y": sluggish}, tolerance=64)
report = subprocess.check_output([PROGRAM, "check", "show.json"], text=True)
kept = int(report.splitlines()[1].split()[2])
assert kept > 250 and kept + report.count("dropped") == len(crowd), kept

# Every one of these oversize strokes has to be tried alone, to get to the dash behind them.
sea = {"colors": ["#000080"], "points": [[-30000, 0], [30000, 0]]}
write_show(100, [{"strokes": [sea] * 100_000 + [dash(0, 0)]}])
report = subprocess.check_output([PROGRAM, "check", "show.json"], text=True)
assert "1 of 100001 strokes" in report and report.count("dropped") == 100_000, report[:200]


def write_svg(name, body):
    pathlib.Path(name).write_text(f'<svg viewBox="0 0 640 640" stroke="red">{body}</svg>')


# Artwork counts toward the most frames.
write_svg("a.svg", '<circle cx="320" cy="320" r="3"/>')
write_show(60, [{"strokes": []}] * 64535)
report = subprocess.check_output([PROGRAM, "check", "show.json"] + ["a.svg"] * 1000, text=True)
assert report.splitlines()[-1].startswith("frame 65534: 1 of 1 strokes")
run = subprocess.run([PROGRAM, "check", "show.json"] + ["a.svg"] * 1001, capture_output=True, text=True)
assert run.returncode == 1 and "1 to 65535 frames" in run.stderr, run.stderr

# One shape of very many pieces, deep in groups, is dropped whole.
curls = "".join(f"M{rng.randint(0, 640)} {rng.randint(0, 640)}q5 9 9 0" for _ in range(100_000))
write_svg("deep.svg", '<line x2="9"/>' + "<g>" * 100_000 + f'<path d="{curls}"/>' + "</g>" * 100_000)
write_show(65535, [])
report = subprocess.check_output([PROGRAM, "check", "show.json", "deep.svg"], text=True)
assert "1 of 2 strokes" in report and report.count("dropped") == 1, report
