#!/usr/bin/env python3
# Saving resumes after a disk failure, though the vetoes that are waiting take well over 64 MiB.
from harness import DEVICES, exchange, expect_only_first_zone_vetoed, failing_writes, names, one_each
from harness import place_unsaved_veto, rename_through, stamp, start, stop

parks = [(one_each(names(f"zone{renamings}")), DEVICES) for renamings in range(7)]
stop(rename_through(parks, "veto"))

zones = one_each()
server = start(zones)
with failing_writes(server):
    fresh = stamp()
    exchange([(f"safety {name} {fresh}", f"unsaved {name} {fresh}") for name in DEVICES], burst=100)
    place_unsaved_veto(server, zones, DEVICES)
expect_only_first_zone_vetoed(server, zones)
stop(server)

server = start(zones)
expect_only_first_zone_vetoed(server, zones)
stop(server)
