{
  "title": "Stage truck round the end of the fence",
  "turn_radius": 5.2,
  "units": [
    {"name": "cab", "length": 6, "width": 2.5, "axle": 5, "hitch": -1.5},
    {"name": "stage trailer", "length": 13.6, "width": 2.55, "axle": 9.4, "drawbar": -1.6}
  ],
  "left_edge": [[0, 0], [30, 0], [0, 0]],
  "right_edge": [[0, -8], [39, -8, 5], [39, 8, 5], [0, 8]]
}
