#!/usr/bin/env python3
# Runs the built server on real sockets, with the most zones, senders and mains, and the longest names.
# Each step carries on from the data that the last has left.
import time

from harness import CONTROLLERS, DEVICES, ZONES, client, exchange, launch, names, one_each, pairs
from harness import report_all, request_all, restart, start, stop, timed

LAST = 2**64 - 1
STRANGERS, MAINS = names("stranger"), names("main")

# The first controller uses its last stamp before the mains come, so each takes a new name for them.
SHARED_ZONES = one_each(ZONES, names("sharer"))


def water_main(zones, flow):
    return {"capacity": 1_000_000, "turn_seconds": 86_400, "flows": dict.fromkeys(zones, flow)}


MAIN_EACH = {name: water_main([zone], 1_000_000) for name, zone in zip(MAINS, ZONES)}

# Half of the zones fill the one main exactly. The file lists them back to front.
BIG_MAIN = MAINS[0]
ONE_MAIN = {BIG_MAIN: water_main(reversed(ZONES), 4000)}


def refuse_larger_parks():
    assert launch({**one_each(), "one-more": "north"}).wait(30) == 2
    assert launch(one_each(), DEVICES + ["one-more"]).wait(30) == 2
    assert launch(one_each(), mains={**MAIN_EACH, "one-more": water_main([], 1)}).wait(30) == 2


def run_without_mains():
    zones = one_each()
    server = start(zones)
    assert launch(zones).wait(30) == 3, "a second server opened the same data"

    with timed("500 controllers"):
        request_all(zones, ["open"] * 500, at="1 1")
    with timed("500 devices with 500 vetoes each"):
        report_all(DEVICES, ZONES, "veto", at="1 1", burst=4)
    request_all(zones, ["closed:vetoed"] * 500, at="1 2")

    # After a kill, one controller has every zone, which makes for the longest reply.
    boss = CONTROLLERS[0]
    server = restart(server, dict.fromkeys(ZONES, boss))
    vetoed = pairs(ZONES, "closed:vetoed")
    exchange([
        (f"control {boss} 1 2", f"stale {boss} 1 2 1 2"),
        ("status senders", "senders" + pairs([boss] + DEVICES, "quiet")),
        ("status zones", "zones" + vetoed),
        (f"status vetoes {ZONES[-1]}", " ".join(["vetoes", ZONES[-1], *DEVICES])),
        (
            f"control {boss} {LAST} {LAST}" + pairs(STRANGERS, "open"),
            f"valves {boss} {LAST} {LAST} 10000" + vetoed + pairs(STRANGERS, "closed:unknown"),
        ),
        ("control".ljust(65507, " "), "error malformed"),
    ])

    # A device clears every zone. After a kill, its replacement vetoes them all from a lower epoch,
    # at the end of a full datagram of other vetoes and bytes that aren't text.
    device, vetoes = DEVICES[0], pairs(ZONES, "veto")
    report_all([device], ZONES, "clear", at="2 1")
    server = restart(server, zones)
    others = f"safety {device} 0 1" + pairs(range(4700), "veto") + " "
    client.send(others.encode().ljust(65507 - len(vetoes), b"\xff") + vetoes.encode())
    assert client.recv(65535) == b"error malformed\n"
    server = restart(server, zones)
    exchange([(f"safety {device} 2 2", f"noted {device} 2 2{vetoes}")])

    stop(server)


def run_with_mains():
    server = start(SHARED_ZONES, mains=MAIN_EACH)
    with timed("on 500 mains, 500 devices that each clear 500 zones"):
        report_all(DEVICES, ZONES, "clear", at="3 1", burst=4)
    time.sleep(10)
    with timed("on 500 mains, 500 controllers"):
        request_all(SHARED_ZONES, ["open"] * 500, at="1 1")
    exchange([(f"status main {MAINS[-1]}", f"main {MAINS[-1]} 1000000 1000000 {ZONES[-1]}=open")])

    server = restart(server, SHARED_ZONES, mains=ONE_MAIN)
    time.sleep(10)
    with timed("on one main, 500 controllers"):
        request_all(SHARED_ZONES, ["open"] * 250 + ["closed:waiting"] * 250, at="1 2")
    full = f"main {BIG_MAIN} 1000000 1000000"
    running, queued = pairs(ZONES[:250], "open"), ZONES[250:]
    line = running + pairs(queued, "closed:waiting")
    exchange([(f"status main {BIG_MAIN}", full + line), ("status zones", "zones" + line)])

    # No waiting zone can pass those that fill the main, so each goes right behind them. After
    # three hurries the rest can't be passed either, so the last zone stays where it is.
    with timed("on one main, 20 hurries"):
        for hurries in range(20):
            last = queued[-1]
            if hurries < 3:
                queued = [last] + queued[:-1]
            exchange([(f"hurry {last}", full + running + pairs(queued, "closed:waiting"))])
    for word, at in [("veto", "3 2"), ("clear", "3 3")]:
        with timed(f"on one main, 500 devices that each {word} 500 zones"):
            report_all(DEVICES, ZONES, word, at, burst=4)

    # One controller has every zone, and they all wait, which makes for the longest line.
    server = restart(server, dict.fromkeys(ZONES, "boss"), mains=ONE_MAIN)
    empty, waiting = f"main {BIG_MAIN} 0 1000000", pairs(ZONES, "closed:waiting")
    exchange([
        ("control boss 1 1" + pairs(reversed(ZONES), "open"), "valves boss 1 1 10000" + waiting),
        (f"status main {BIG_MAIN}", empty + waiting),
        (f"hurry {ZONES[-1]}", empty + pairs(ZONES[-1:] + ZONES[:-1], "closed:waiting")),
        ("hurry" + " x" * 32751, "error malformed"),
    ])

    stop(server)


refuse_larger_parks()
run_without_mains()
run_with_mains()
