#!/usr/bin/env python3
# The largest park fits in the memory that README.md asks for, however often it's renamed.
import os
import pathlib
import time

from harness import DEVICES, ZONES, expect_only_first_zone_vetoed, failing_writes, full_load, names
from harness import one_each, place_unsaved_veto, rename_through, start, stop

os.environ["STET_MEMORY"] = "256M"


def survive_disk_failure(server, zones, devices, seconds):
    with full_load(zones, devices):
        with failing_writes(server):
            place_unsaved_veto(server, zones, devices)
            time.sleep(seconds)
        expect_only_first_zone_vetoed(server, zones)
    stop(server)

    server = start(zones, devices)
    expect_only_first_zone_vetoed(server, zones)
    stop(server)


# A start reads all that's in the files, so what's forgotten has to leave them too.
def expect_old_zones_erased(renamings):
    old_name = f"zone{renamings - 1}-".encode()
    assert not any(old_name in file.read_bytes() for file in pathlib.Path("data").glob("state*"))


def rename_zones():
    parks = [(one_each(names(f"zone{renamings}")), DEVICES) for renamings in range(8)]
    server = rename_through(parks, "clear", after_start=expect_old_zones_erased)
    survive_disk_failure(server, *parks[-1], seconds=15)


# This carries on from the data that the renamed zones have left.
def rename_senders():
    parks = [
        (one_each(ZONES, names(f"controller{renamings}")), names(f"device{renamings}"))
        for renamings in range(8)
    ]
    server = rename_through(parks, "clear")
    survive_disk_failure(server, *parks[-1], seconds=3)


rename_zones()
rename_senders()
