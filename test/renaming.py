#!/usr/bin/env python3
# The largest park fits in the memory that README.md asks for, however often it's renamed.
import os
import pathlib
import time

from harness import CONTROLLERS, DEVICES, ZONES, await_reply, expect_only_first_zone_vetoed, failing_writes
from harness import full_load, names, report_all, start, stop

os.environ["STET_MEMORY"] = "256M"


def survive_disk_failure(server, zones, devices, seconds):
    with full_load(zones, devices):
        with failing_writes(server):
            await_reply(server, f"safety {devices[-1]}", f"{next(iter(zones))}=veto", "unsaved")
            time.sleep(seconds)
        expect_only_first_zone_vetoed(server, zones)
    stop(server)

    server = start(zones, devices)
    expect_only_first_zone_vetoed(server, zones)
    stop(server)


def rename_zones():
    for renamings in range(8):
        zones = dict(zip(names(f"zone{renamings}"), CONTROLLERS))
        server = start(zones)

        # A start reads all that's in the files, so what's forgotten has to leave them too.
        old_name = f"zone{renamings - 1}-".encode()
        assert not any(old_name in file.read_bytes() for file in pathlib.Path("data").glob("state*"))

        report_all(DEVICES, zones, "clear")
        if renamings < 7:
            stop(server)
    survive_disk_failure(server, zones, DEVICES, seconds=15)


# This carries on from the data that the renamed zones have left.
def rename_senders():
    for renamings in range(8):
        zones, devices = dict(zip(ZONES, names(f"controller{renamings}"))), names(f"device{renamings}")
        server = start(zones, devices)
        report_all(devices, zones, "clear")
        if renamings < 7:
            stop(server)
    survive_disk_failure(server, zones, devices, seconds=3)


rename_zones()
rename_senders()
