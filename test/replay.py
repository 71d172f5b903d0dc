#!/usr/bin/env python3
"""Checks the built program's files with code that shares nothing with it.

The stream is played on mirrors in floating point, with its frames repeated and out of order, and the
preview is read with zlib.
"""
import cmath
import json
import math
import os
import pathlib
import struct
import subprocess
import zlib

PROGRAM = os.environ["PROGRAM"]
EXAMPLE = pathlib.Path(__file__).parent.parent / "examples" / "regatta.json"
TICKS = 8


def read_frames(stream):
    """Returns each frame as a list of (x, y, color), where the color is None if it's blanked."""
    frames, at = [], 0
    while True:
        magic, count, number = struct.unpack_from(">8s16xHH", stream, at)
        assert magic == b"ILDA\0\0\0\5"
        at += 32
        if count == 0:
            assert at == len(stream)
            return frames
        assert number == len(frames)
        records = struct.iter_unpack(">hhBBBB", stream[at : at + 8 * count])
        frames.append([
            (x, y, None if status & 0x40 else f"#{red:02x}{green:02x}{blue:02x}")
            for x, y, status, blue, green, red in records
        ])
        at += 8 * count


class Mirror:
    def __init__(self, response, points_per_second):
        self.rate = math.tau * response["hertz"] / points_per_second / TICKS
        self.damping = response["damping_percent"] / 100
        self.position = self.velocity = 0.0

    def tick(self, aim):
        self.velocity += self.rate * (self.rate * (aim - self.position) - 2 * self.damping * self.velocity)
        self.position += self.velocity
        if not -32768 <= self.position <= 32767:
            self.position, self.velocity = min(max(self.position, -32768), 32767), 0.0


class Projector:
    """A show's two mirrors, which carry their motion from each frame into the next."""

    def __init__(self, show):
        self.across, self.up = (Mirror(show["mirrors"][axis], show["points_per_second"]) for axis in "xy")

    def play(self, frame):
        """Yields the color, the spot and how far the beam moved, for each tick that's lit."""
        across, up = self.across, self.up
        for x, y, color in frame:
            for _ in range(TICKS):
                across.tick(x)
                up.tick(y)
                if color is not None:
                    spot = complex(across.position, up.position)
                    yield color, spot, math.hypot(across.velocity, up.velocity)


def edges(points, closed):
    corners = [complex(*point) for point in points]
    return list(zip(corners, corners[1:] + (corners[:1] if closed else [])))


def distance(spot, start, end):
    along = min(max(((spot - start) / (end - start)).real, 0), 1)
    return abs(spot - start - along * (end - start))


def is_inside(spot, area):
    [(kind, shape)] = area.items()
    if kind == "circle":
        return abs(spot - complex(*shape["center"])) < shape["radius"]
    if kind == "rectangle":
        (left, bottom), (right, top) = shape["from"], shape["to"]
        return left < spot.real < right and bottom < spot.imag < top
    return len({((spot - start) / (end - start)).imag > 0 for start, end in edges(shape, True)}) == 1


def check_stream(show, least_lit_length=300_000):
    """Returns the report, and the lit spots of each frame."""
    pathlib.Path("show.json").write_text(json.dumps(show))
    report = subprocess.check_output([PROGRAM, "pack", "show.json", "-o", "show.ild"], text=True)
    frames = read_frames(pathlib.Path("show.ild").read_bytes())
    assert [len(frame) for frame in frames] == [show["points_per_frame"]] * len(show["frames"])

    projector = Projector(show)
    light = [[] for _ in frames]
    for index in [5, 0, 0, 3, 1, 4, 2]:
        outlines = {}
        for stroke in show["frames"][index]["strokes"]:
            for at, edge in enumerate(edges(stroke["points"], stroke.get("closed"))):
                outlines.setdefault(stroke["colors"][at % len(stroke["colors"])], []).append(edge)

        lit_length = 0
        for color, spot, move in projector.play(frames[index]):
            assert not any(is_inside(spot, area) for area in show["forbidden"]), (index, spot)
            assert move * TICKS >= show["min_speed"], (index, spot)
            assert any(distance(spot, *edge) <= show["tolerance"] for edge in outlines[color]), spot
            lit_length += move
            light[index].append(spot)
        assert lit_length > least_lit_length, "most of the drawing should be lit"
    return report, light


def check_sluggish_mirrors(damping_percent, tolerance):
    outlines = [
        [[0, 0], [10000, 590]],
        [[0, 0], [5000, 0]],
        [[-3000, -3000], [3000, 3000]],
        [[1000, 1000], [4000, 1000], [4000, 4000]],
        [[-500, 700], [-500, 4000], [-500, 2000]],
        [[100, 100], [2000, 300], [100, 500], [2000, 700]],
    ]
    mirror = {"hertz": 400, "damping_percent": damping_percent}
    show = {
        "points_per_second": 30000,
        "points_per_frame": 2000,
        "mirrors": {"x": mirror, "y": mirror},
        "tolerance": tolerance,
        "min_speed": 4,
        "forbidden": [],
        "frames": [{"strokes": [{"colors": ["#ff0000", "#00ff00"], "points": each}]} for each in outlines],
    }
    report, light = check_stream(show, least_lit_length=4900)
    assert "gaps" not in report and "dropped" not in report, report
    for outline, spots in zip(outlines, light):
        for corner in outline:
            assert any(abs(spot - complex(*corner)) <= tolerance for spot in spots), (outline, corner)


def bezier(*controls):
    last = len(controls) - 1
    return lambda t: sum(
        math.comb(last, at) * t**at * (1 - t) ** (last - at) * control for at, control in enumerate(controls)
    )


def arc(center, radius, start=0, turns=1):
    return lambda t: center + cmath.rect(radius, math.tau * (start + turns * t))


def balloon_outlines():
    """Returns places all along the true curves of examples/balloon.svg, on the field, by color."""
    corners = [13 + 198j, -13 + 198j, -13 + 184j, 13 + 184j]
    rounds = [arc(center, 9, at / 4, 1 / 4) for at, center in enumerate(corners)]
    balloon = {
        "#ff8000": [
            bezier(-25 + 140j, -40 + 95j, -100 + 60j, -100),
            arc(0, 100, 1 / 2, 1 / 2),
            bezier(100, 100 + 60j, 40 + 95j, 25 + 140j),
            bezier(25 + 140j, -25 + 140j),
        ],
        "#ff0000": [lambda t: complex(42 * math.cos(math.tau * t), 20 + 120 * math.sin(math.tau * t))],
        "#ffffff": [bezier(-25 + 140j, -16 + 175j), bezier(25 + 140j, 16 + 175j)],
        "#ffff00": rounds + [bezier(rounds[at - 1](1), rounds[at](0)) for at in range(4)],
    }
    scenery = {
        "#00ffff": [arc(600 + 90j, 55)],
        "#00ff00": [
            bezier(-40 + 440j, 80 + 380j, 200 + 425j),
            bezier(200 + 425j, 320 + 470j, 440 + 415j),
            bezier(440 + 415j, 560 + 360j, 700 + 430j),
        ],
    }
    outlines = {}
    for group, shift, turn in [(balloon, 240 + 150j, cmath.rect(1, math.radians(8))), (scenery, 0j, 1)]:
        for color, curves in group.items():
            places = [shift + turn * curve(step / 500) - (320 + 240j) for curve in curves for step in range(501)]
            outlines[color] = [100 * place.conjugate() for place in places if abs(place.real) <= 320]
    return outlines


def check_near(places, others, margin):
    latest = others[0]
    for place in places:
        if abs(place - latest) > margin:
            latest = min(others, key=lambda other: abs(place - other))
            assert abs(place - latest) <= margin, place


def check_artwork():
    hall, svg = EXAMPLE.with_name("hall.json"), EXAMPLE.with_name("balloon.svg")
    report = subprocess.check_output([PROGRAM, "pack", hall, svg, "-o", "balloon.ild"], text=True)
    assert "6 of 6 strokes" in report and "gaps" not in report, report
    [frame] = read_frames(pathlib.Path("balloon.ild").read_bytes())

    light = {}
    for color, spot, _ in Projector(json.loads(hall.read_text())).play(frame * 2):
        light.setdefault(color, []).append(spot)

    outlines = balloon_outlines()
    assert light.keys() == outlines.keys()
    for color, places in outlines.items():
        check_near(light[color], places, 256 * 9 / 8)
        check_near(places, light[color], 256 * 9 / 8)


def check_preview():
    subprocess.check_call([PROGRAM, "preview", EXAMPLE, "-o", "show.png", "--size", "200"])
    file = pathlib.Path("show.png").read_bytes()
    assert file.startswith(b"\x89PNG\r\n\x1a\n")
    pictures, at = set(), 8
    while at < len(file):
        size, kind = struct.unpack_from(">I4s", file, at)
        body = file[at + 8 : at + 8 + size]
        assert struct.unpack_from(">I", file, at + 8 + size) == (zlib.crc32(kind + body),)
        if kind == b"fcTL":
            assert struct.unpack_from(">HH", body, 20) == (1970, 40000)
        if kind in (b"IDAT", b"fdAT"):
            pictures.add(zlib.decompress(body if kind == b"IDAT" else body[4:]))
        at += 12 + size
    assert [len(picture) for picture in pictures] == [200 * (1 + 3 * 200)] * 6


example = json.loads(EXAMPLE.read_text())
check_stream({**example, "tolerance": 256, "min_speed": 4})

ringing = {"hertz": 1500, "damping_percent": 25}
check_stream({**example, "tolerance": 6000, "min_speed": 100, "mirrors": {"x": ringing, "y": ringing}})
check_sluggish_mirrors(damping_percent=100, tolerance=16)
check_sluggish_mirrors(damping_percent=150, tolerance=64)
check_artwork()
check_preview()
