{
  "title": "Eight dogs round the birch switchback",
  "turn_radius": 1.5,
  "margin": 0.15,
  "units": [
    {"name": "lead dogs", "look": "dogs", "length": 1.1, "width": 0.8, "axle": 0.55},
    {"name": "swing dogs", "look": "dogs", "length": 1.1, "width": 0.8, "axle": 0.55, "drawbar": 1.3},
    {"name": "team dogs", "look": "dogs", "length": 1.1, "width": 0.8, "axle": 0.55, "drawbar": 1.3},
    {"name": "wheel dogs", "look": "dogs", "length": 1.1, "width": 0.8, "axle": 0.55, "drawbar": 1.3},
    {"name": "sled", "look": "sled", "length": 2.4, "width": 0.6, "axle": 1.5, "drawbar": 1.2}
  ],
  "left_edge": [[0, 9], [6, 9, 8], [11, 10.5, 8], [19.5, 9.5, 4], [19.5, 0.5, 4], [9, 0, 8], [1, -2.5]],
  "right_edge": [[0, 6.5], [6.5, 6.5, 8], [11, 7.6, 6], [16, 6.3, 1.3], [16, 3.4, 1.3], [8.6, 2.6, 8], [0.2, 0]]
}
