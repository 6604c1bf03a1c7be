#!/usr/bin/env python3
# Saving resumes after a disk failure, though the vetoes that are waiting take well over 64 MiB.
from harness import CONTROLLERS, DEVICES, await_reply, exchange, expect_only_first_zone_vetoed
from harness import failing_writes, names, report_all, stamp, start, stop

for renamings in range(7):
    zones = dict(zip(names(f"zone{renamings}"), CONTROLLERS))
    server = start(zones)
    report_all(DEVICES, zones, "veto")
    stop(server)

zones = dict(zip(names("zone"), CONTROLLERS))
server = start(zones)
with failing_writes(server):
    fresh = stamp()
    exchange([(f"safety {name} {fresh}", f"unsaved {name} {fresh}") for name in DEVICES], burst=100)
    await_reply(server, f"safety {DEVICES[-1]}", f"{next(iter(zones))}=veto", "unsaved")
expect_only_first_zone_vetoed(server, zones)
stop(server)

server = start(zones)
expect_only_first_zone_vetoed(server, zones)
stop(server)
