// Runs README.md's examples on the real main.
import server/scenarios { wait }
import ./testing/samples { east_park, park_file }
import ./testing/scene { send, with_park }

const readme: Str = embed "../README.md"

test "each example in README.md gets the replies that it shows" with scenarios {
  // An example runs from the command that starts its server to the next such command.
  examples = readme.split_text("    tmp/main --park ").list()
  [_, first, second] = examples else panic("there are two examples")
  expect first.starts_with("park.json ") and second.starts_with("park-with-main.json ")
  (example, park_text) = each((first, park_file), (second, east_park))
  expect example.contains("\n    ask ")
  with_park(park_text, () => {
    for line in example.lines() {
      if line.strip_prefix("    sleep ")?.to_int() is some(seconds) { wait(1s * seconds) }
      if line.strip_prefix("    ask ") is some(command) {
        (request, reply) = command.cut('#')
        expect send(request.trim()) == reply?.trim()
      }
    }
  })
}
