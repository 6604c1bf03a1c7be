// These tests run the real main on a park whose zones share a water main.
import server/scenarios { run_command }
import ./main
import ./scene { arguments, send, with_park }

with scenarios

const east_park: Str = """
  \{"zones": \{"lawn": "north", "roses": "north", "meadow": "south", "orchard": "south"},
   "safety_devices": ["leak"],
   "mains": \{"east": \{"capacity": 100, "turn_seconds": 15,
                      "flows": \{"roses": 30, "lawn": 60, "meadow": 70}}}}
  """

// ## The park file

test "the server doesn't start with a bad main, and says what's wrong" {
  west = `"mains": {"west": {"capacity": 100, "turn_seconds": 15, "flows": {"lawn": 60}}, `
  (part, replacement, named) = each(
    (`"roses": 30`, `"roses": 30, "pond": 5`, "zone pond is on main east, but isn't in zones"),
    (`"mains": {`, west, "zone lawn is on two mains"),
    (`"meadow": 70`, `"meadow": 101`, "zone meadow has a flow above the capacity of main east"),
    (`"meadow": 70`, `"meadow": 1000001`, "zone meadow has a flow above the capacity of main east"),
    (`"meadow": 70`, `"meadow": 0`, "at least 1"),
    (`"meadow": 70`, `"meadow": 69.5`, "whole"),
    (`"meadow": 70`, `"meadow": 70, "meadow": 70`, "appears twice"),
    (`"turn_seconds": 15`, `"turn_seconds": 0`, "turn_seconds"),
    (`"turn_seconds": 15`, `"turn_seconds": 86401`, "turn_seconds"),
    (`"turn_seconds": 15,`, "", "turn_seconds"),
    (`"capacity": 100`, `"capacity": 1000001`, "capacity"),
    (`"capacity": 100,`, "", "capacity"),
    (`"mains": {`, `"mains": {"west": {"capacity": 1, "turn_seconds": 1}, `, "flows"),
    (`"east"`, `"East"`, "a-z"),
  )
  text = east_park.replace(part, replacement)
  scenarios.run(main.main, autostart: false, files: [("park.json", text)], () => {
    result = run_command(arguments)
    expect result.exit_code == 2 and result.stderr.contains("park.json")
    expect result.stderr.contains(named)
  })
}

test "the server starts with a main at any of the limits" {
  (part, replacement) = each(
    (`"meadow": 70`, `"meadow": 100`),
    (`"meadow": 70`, `"meadow": 1`),
    (`"capacity": 100`, `"capacity": 1000000`),
    (`"turn_seconds": 15`, `"turn_seconds": 1`),
    (`"turn_seconds": 15`, `"turn_seconds": 86400`),
    (`"mains": {`, `"mains": {"lawn": {"capacity": 1, "turn_seconds": 1, "flows": {}}, `),
  )
  with_park(east_park.replace(part, replacement), () => {
    expect send("control south 1 1 orchard=open")
      == "valves south 1 1 10000 meadow=closed:idle orchard=open"
  })
}
