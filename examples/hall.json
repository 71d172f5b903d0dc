{
  "points_per_second": 40000,
  "points_per_frame": 2000,
  "mirrors": {
    "x": {"hertz": 2500, "damping_percent": 70},
    "y": {"hertz": 2300, "damping_percent": 66}
  },
  "forbidden": [{"rectangle": {"from": [-32768, -32768], "to": [32767, -25000]}}],
  "frames": []
}
