{
  "title": "Hay ride at the mill hairpin",
  "turn_radius": 4.2,
  "margin": 0.3,
  "units": [
    {"name": "tractor", "look": "tractor", "length": 3.8, "width": 2.0, "axle": 2.9, "hitch": 0.2},
    {"name": "first wagon", "look": "wagon", "length": 4.5, "width": 2.2, "axle": 2.9, "drawbar": 1.3, "hitch": 0.2},
    {"name": "second wagon", "look": "wagon", "length": 4.5, "width": 2.2, "axle": 2.9, "drawbar": 1.3, "hitch": 0.2},
    {"name": "last wagon", "look": "wagon", "length": 4.5, "width": 2.2, "axle": 2.9, "drawbar": 1.3}
  ],
  "left_edge": [[0, 0], [30, 0, 4], [30, 8.5, 4], [4, 14]],
  "right_edge": [[0, -5.5], [37, -5.5, 9], [37, 12.6, 9], [5.1, 19.4]]
}
