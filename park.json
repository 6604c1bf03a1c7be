{
  "zones": {"lawn": "north", "roses": "north", "meadow": "south"},
  "safety_devices": ["leak", "wind"]
}
