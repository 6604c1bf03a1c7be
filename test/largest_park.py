#!/usr/bin/env python3
# Runs the built server on real sockets, with the most zones, senders and mains, and the longest names.
import time

from harness import CONTROLLERS, DEVICES, ZONES, client, exchange, launch, names, pairs, restart, start, stop

LAST = 2**64 - 1
STRANGERS, MAINS = names("stranger"), names("main")


def main():
    one_each = dict(zip(ZONES, CONTROLLERS))
    assert launch({**one_each, "one-more": "north"}, DEVICES).wait(30) == 2
    assert launch(one_each, DEVICES + ["one-more"]).wait(30) == 2

    server = start(one_each)
    assert launch(one_each, DEVICES).wait(30) == 3, "a second server opened the same data"

    def requests(number, valve):
        return [
            (f"control {name} 1 {number} {zone}=open", f"valves {name} 1 {number} 10000 {zone}={valve}")
            for zone, name in one_each.items()
        ]

    began = time.monotonic()
    exchange(requests(1, "open"), burst=50)
    print(f"500 controllers took {time.monotonic() - began:.2f} s")

    began = time.monotonic()
    vetoes = pairs(ZONES, "veto")
    exchange([(f"safety {name} 1 1{vetoes}", f"noted {name} 1 1{vetoes}") for name in DEVICES], burst=4)
    print(f"500 devices with 500 vetoes each took {time.monotonic() - began:.2f} s")
    exchange(requests(2, "closed:vetoed"), burst=50)

    # After a kill, one controller has every zone, which makes for the longest reply.
    boss = CONTROLLERS[0]
    server = restart(server, {zone: boss for zone in ZONES})
    vetoed = pairs(ZONES, "closed:vetoed")
    exchange([
        (f"control {boss} 1 2", f"stale {boss} 1 2 1 2"),
        ("status senders", "senders" + pairs([boss] + DEVICES, "quiet")),
        ("status zones", "zones" + vetoed),
        (f"status vetoes {ZONES[-1]}", " ".join(["vetoes", ZONES[-1], *DEVICES])),
        (
            f"control {boss} {LAST} {LAST}" + pairs(STRANGERS, "open"),
            f"valves {boss} {LAST} {LAST} 10000" + vetoed + pairs(STRANGERS, "closed:unknown"),
        ),
        ("control".ljust(65507, " "), "error malformed"),
    ])

    # A device clears every zone. After a kill, its replacement vetoes them all from a lower epoch,
    # at the end of a full datagram of other vetoes and bytes that aren't text.
    device, clears = DEVICES[0], pairs(ZONES, "clear")
    exchange([(f"safety {device} 2 1{clears}", f"noted {device} 2 1{clears}")])
    server = restart(server, one_each)
    others = f"safety {device} 0 1" + pairs(range(4700), "veto") + " "
    client.send(others.encode().ljust(65507 - len(vetoes), b"\xff") + vetoes.encode())
    assert client.recv(65535) == b"error malformed\n"
    server = restart(server, one_each)
    exchange([(f"safety {device} 2 2", f"noted {device} 2 2{vetoes}")])

    stop(server)


def water_main(zones, flow):
    return {"capacity": 1_000_000, "turn_seconds": 86_400, "flows": dict.fromkeys(zones, flow)}


# This carries on from the data that a park without mains has left.
def share_mains():
    one_each = dict(zip(ZONES, CONTROLLERS))
    apart = {name: water_main([zone], 1_000_000) for name, zone in zip(MAINS, ZONES)}
    assert launch(one_each, DEVICES, mains={**apart, "one-more": water_main([], 1)}).wait(30) == 2

    def report(what, number, word):
        began, words = time.monotonic(), pairs(ZONES, word)
        exchange([(f"safety {name} 3 {number}{words}", f"noted {name} 3 {number}{words}") for name in DEVICES], burst=4)
        print(f"{what}, 500 devices that each {word} 500 zones took {time.monotonic() - began:.2f} s")

    # The first controller has used its last stamp, so each takes a new name here.
    one_each = dict(zip(ZONES, names("sharer")))

    def ask(what, number, valves):
        began = time.monotonic()
        exchange([
            (f"control {name} 1 {number} {zone}=open", f"valves {name} 1 {number} 10000 {zone}={valve}")
            for (zone, name), valve in zip(one_each.items(), valves)
        ], burst=50)
        print(f"{what}, 500 controllers took {time.monotonic() - began:.2f} s")

    server = start(one_each, mains=apart)
    report("on 500 mains", 1, "clear")
    time.sleep(10)
    ask("on 500 mains", 1, ["open"] * 500)
    exchange([(f"status main {MAINS[-1]}", f"main {MAINS[-1]} 1000000 1000000 {ZONES[-1]}=open")])

    # Half of the zones fill the one main exactly. The file lists them back to front.
    name = MAINS[0]
    together = {name: water_main(reversed(ZONES), 4000)}
    server = restart(server, one_each, mains=together)
    time.sleep(10)
    ask("on one main", 2, ["open"] * 250 + ["closed:waiting"] * 250)
    line = pairs(ZONES[:250], "open") + pairs(ZONES[250:], "closed:waiting")
    exchange([(f"status main {name}", f"main {name} 1000000 1000000{line}"), ("status zones", "zones" + line)])

    # No waiting zone can pass those that fill the main, so each goes right behind them. After
    # three hurries the rest can't be passed either, so the last zone stays where it is.
    began, running, queued = time.monotonic(), pairs(ZONES[:250], "open"), ZONES[250:]
    for hurries in range(20):
        last = queued[-1]
        if hurries < 3:
            queued = [last] + queued[:-1]
        line = running + pairs(queued, "closed:waiting")
        exchange([(f"hurry {last}", f"main {name} 1000000 1000000{line}")])
    print(f"on one main, 20 hurries took {time.monotonic() - began:.2f} s")
    report("on one main", 2, "veto")
    report("on one main", 3, "clear")

    # One controller has every zone, and they all wait, which makes for the longest line.
    server = restart(server, dict.fromkeys(ZONES, "boss"), mains=together)
    waiting = pairs(ZONES, "closed:waiting")
    exchange([
        ("control boss 1 1" + pairs(reversed(ZONES), "open"), "valves boss 1 1 10000" + waiting),
        (f"status main {name}", f"main {name} 0 1000000{waiting}"),
        (f"hurry {ZONES[-1]}", f"main {name} 0 1000000" + pairs(ZONES[-1:] + ZONES[:-1], "closed:waiting")),
        ("hurry" + " x" * 32751, "error malformed"),
    ])

    stop(server)


main()
share_mains()
