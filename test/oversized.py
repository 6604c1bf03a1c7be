#!/usr/bin/env python3
# In the memory that README.md asks for, every sender names all the unlisted zones that it can.
import os

from harness import DEVICES, ZONES, exchange, expect_only_first_zone_vetoed
from harness import names, one_each, pairs, report_all, stamp, start, stop

os.environ["STET_MEMORY"] = "256M"
zones = one_each()
server = start(zones)
report_all(DEVICES, zones, "clear")

fresh, opens, unknown = stamp(), pairs(names("stranger"), "open"), pairs(names("stranger"), "closed:unknown")
exchange([
    (f"control {name} {fresh}{opens}", f"valves {name} {fresh} 10000 {zone}=closed:idle{unknown}")
    for zone, name in zones.items()
])

vetoes = pairs((f"z{i}" for i in range(5900)), "veto")
requests = [f"safety {name} {stamp()}{vetoes}" for name in DEVICES]
requests[-1] += f" {ZONES[0]}=veto"
exchange([(request, "error malformed") for request in requests])
expect_only_first_zone_vetoed(server, zones)
stop(server)
