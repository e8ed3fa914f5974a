{
  "title": "Hay ride through the market",
  "turn_radius": 4.2,
  "margin": 0.3,
  "units": [
    {"name": "tractor", "look": "tractor", "length": 3.8, "width": 2.0, "axle": 2.9, "hitch": 0.2},
    {"name": "first wagon", "look": "wagon", "length": 4.5, "width": 2.2, "axle": 2.9, "drawbar": 1.3, "hitch": 0.2},
    {"name": "last wagon", "look": "wagon", "length": 4.5, "width": 2.2, "axle": 2.9, "drawbar": 1.3}
  ],
  "left_edge": [[0, 9], [44, 9, 3], [44, 36]],
  "right_edge": [[0, 0], [54, 0, 6], [54, 36]],
  "obstacles": [
    {"name": "island", "points": [[14, 5], [28, 5]], "radius": 0.6},
    {"name": "van", "points": [[22, 0], [27, 0], [27, 2.4], [22, 2.4]]},
    {"name": "oak", "points": [[47, 6]], "radius": 0.5},
    {"name": "stalls", "points": [[54, 20], [54, 29], [49.5, 29], [49.5, 26.5], [52, 26.5], [52, 20]]}
  ]
}
