{
  "fan": [[0, 110], [200, 100], [350, 80], [450, 55], [550, 0]],
  "tolerance_percent": 10,
  "max_speed": 3.5,
  "depth": 250,
  "sections": [
    {"name": "riser", "from": "fan", "length": 6, "bends": ["elbow", "elbow"], "max_speed": 6, "depth": 500},
    {"name": "east", "from": "riser", "length": 9, "bends": ["takeoff"], "max_speed": 4.5, "depth": 220},
    {"name": "e1", "from": "east", "length": 2, "bends": ["takeoff", "outlet"], "room": "Reception", "airflow": 60},
    {"name": "e2", "from": "east", "length": 11, "bends": ["elbow", "outlet"], "room": "Open office", "airflow": 140},
    {"name": "west", "from": "riser", "length": 14, "bends": ["takeoff", "elbow"], "max_speed": 4.5, "damper": true},
    {"name": "w1", "from": "west", "length": 3, "bends": ["takeoff", "outlet"], "room": "Meeting room", "airflow": 90, "max_speed": 3},
    {"name": "w2", "from": "west", "length": 8, "bends": ["elbow", "outlet"], "room": "Kitchen", "airflow": 55, "depth": 120}
  ]
}
