{
  "points_per_second": 30000,
  "points_per_frame": 500,
  "mirrors": {
    "x": {"hertz": 2000, "damping_percent": 65},
    "y": {"hertz": 1900, "damping_percent": 60}
  },
  "forbidden": [
    {"rectangle": {"from": [-32768, -32768], "to": [32767, -20000]}},
    {"circle": {"center": [10000, 0], "radius": 3000}},
    {"polygon": [[-14000, 2000], [-6000, 4000], [-9000, 8000]]}
  ],
  "frames": [
    {"strokes": [
      {"name": "box", "importance": 2, "closed": true, "colors": ["#ff0000", "#00ff80"],
       "points": [[-10000, -10000], [10000, -10000], [10000, 10000], [-10000, 10000]]}
    ]},
    {"strokes": [
      {"colors": ["#0000ff"], "points": [[-30000, 30000], [30000, 30000]]},
      {"name": "mast", "importance": 2, "colors": ["#ffffff"], "points": [[0, -30000], [0, 30000]]},
      {"name": "rope", "importance": 1, "colors": ["#ffff00"],
       "points": [[-30000, -30000], [0, 30000], [30000, -30000]]}
    ]}
  ]
}
