// The parks that the tests share.
import json
import /src/heartbeat { Name }
import /src/layout { Layout }

// North has the lawn and the roses, and south the meadow. The devices are leak and wind.
pub const park_file: Str = embed "../../park.json"

// South also has an orchard, and the other zones share the east main. The only device is leak.
pub const east_park: Str = embed "../../park-with-main.json"

// The same park with a second main, which has no zones and shares its name with one.
pub const two_mains_park: Text = east_park.replace(
  `"mains": {`,
  `"mains": {"lawn": {"capacity": 5, "turn_seconds": 1, "flows": {}}, `,
)

pub fn layout_of(text: Str) -> Layout { json.decode<Layout>(text) }

pub fn sample_layout() -> Layout { layout_of(park_file) }

pub fn name_of(text: Str) -> Name { Name.of(text) else panic("it's a name") }
