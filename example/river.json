{
  "feeds": ["model"],
  "sites": [
    {"name": "alder", "kind": "valley", "forecasters": ["ann"],
     "to": "high-dam", "reach": {"delay": 1, "weights": [1, 2, 1]}},
    {"name": "birch", "kind": "valley", "forecasters": ["bo", "cy"],
     "to": "fork", "reach": {"delay": 1}},
    {"name": "high-dam", "kind": "reservoir", "to": "fork", "reach": {"delay": 1}},
    {"name": "fork", "kind": "junction", "to": "low-dam", "reach": {"weights": [1, 1]}},
    {"name": "low-dam", "kind": "reservoir"}
  ]
}
