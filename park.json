{
  "zones": {"lawn": "north", "roses": "north", "meadow": "south"}
}
