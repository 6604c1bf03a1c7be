{
  "zones": {"lawn": "north", "roses": "north", "meadow": "south", "orchard": "south"},
  "safety_devices": ["leak"],
  "mains": {
    "east": {"capacity": 100, "turn_seconds": 15, "flows": {"roses": 30, "lawn": 60, "meadow": 70}}
  }
}
