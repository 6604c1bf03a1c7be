#!/usr/bin/env python3
# Runs the built server on real sockets, with the most zones and senders and the longest names.
# The test runner sets PROGRAM and PORT, and starts this in an empty folder.
import json
import os
import socket
import subprocess
import time

ADDRESS = ("127.0.0.1", int(os.environ["PORT"]))
LAST = 2**64 - 1


def names(kind):
    return [f"{kind}-{i:03}".ljust(32, "x") for i in range(500)]


ZONES, CONTROLLERS, DEVICES, STRANGERS = map(names, ["zone", "controller", "device", "stranger"])
servers = []
client = socket.socket(socket.AF_INET, socket.SOCK_DGRAM)
client.settimeout(30)
client.connect(ADDRESS)


def launch(zones, devices):
    with open("park.json", "w") as file:
        json.dump({"zones": zones, "safety_devices": devices}, file)
    options = ["--park", "park.json", "--listen", "%s:%d" % ADDRESS, "--data", "data"]
    servers.append(subprocess.Popen([os.environ["PROGRAM"], *options], stdout=subprocess.PIPE))
    return servers[-1]


def start(zones):
    server = launch(zones, DEVICES)
    assert server.stdout.readline() == b"ready\n"
    return server


def restart(server, zones):
    server.kill()
    server.wait()
    return start(zones)


def pairs(keys, value):
    return "".join(f" {key}={value}" for key in keys)


# Sends requests in bursts that the sockets' buffers can hold, and checks each reply.
def exchange(cases, burst=1):
    for at in range(0, len(cases), burst):
        for request, _ in cases[at : at + burst]:
            client.send(request.encode())
        for request, expected in cases[at : at + burst]:
            reply = client.recv(65535).decode()
            assert reply == expected + "\n", f"{request[:99]} got {reply[:200]}"


def main():
    one_each = dict(zip(ZONES, CONTROLLERS))
    assert launch({**one_each, "one-more": "north"}, DEVICES).wait(30) == 2
    assert launch(one_each, DEVICES + ["one-more"]).wait(30) == 2

    server = start(one_each)
    assert launch(one_each, DEVICES).wait(30) == 3, "a second server opened the same data"

    def requests(number, valve):
        return [
            (f"control {name} 1 {number} {zone}=open", f"valves {name} 1 {number} 10000 {zone}={valve}")
            for zone, name in one_each.items()
        ]

    began = time.monotonic()
    exchange(requests(1, "open"), burst=50)
    print(f"500 controllers took {time.monotonic() - began:.2f} s")

    began = time.monotonic()
    vetoes = pairs(ZONES, "veto")
    exchange([(f"safety {name} 1 1{vetoes}", f"noted {name} 1 1{vetoes}") for name in DEVICES], burst=4)
    print(f"500 devices with 500 vetoes each took {time.monotonic() - began:.2f} s")
    exchange(requests(2, "closed:vetoed"), burst=50)

    # After a kill, one controller has every zone, which makes for the longest reply.
    boss = CONTROLLERS[0]
    server = restart(server, {zone: boss for zone in ZONES})
    vetoed = pairs(ZONES, "closed:vetoed")
    exchange([
        (f"control {boss} 1 2", f"stale {boss} 1 2 1 2"),
        ("status senders", "senders" + pairs([boss] + DEVICES, "quiet")),
        ("status zones", "zones" + vetoed),
        (f"status vetoes {ZONES[-1]}", " ".join(["vetoes", ZONES[-1], *DEVICES])),
        (
            f"control {boss} {LAST} {LAST}" + pairs(STRANGERS, "open"),
            f"valves {boss} {LAST} {LAST} 10000" + vetoed + pairs(STRANGERS, "closed:unknown"),
        ),
        ("control".ljust(65507, " "), "error malformed"),
    ])

    # A device clears every zone. After a kill, its replacement vetoes them all from a lower epoch,
    # at the end of a full datagram of other vetoes and bytes that aren't text.
    device, clears = DEVICES[0], pairs(ZONES, "clear")
    exchange([(f"safety {device} 2 1{clears}", f"noted {device} 2 1{clears}")])
    server = restart(server, one_each)
    others = f"safety {device} 0 1" + pairs(range(4700), "veto") + " "
    client.send(others.encode().ljust(65507 - len(vetoes), b"\xff") + vetoes.encode())
    assert client.recv(65535) == b"error malformed\n"
    server = restart(server, one_each)
    exchange([(f"safety {device} 2 2", f"noted {device} 2 2{vetoes}")])

    server.terminate()
    assert server.wait(30) == 0


try:
    main()
finally:
    for server in servers:
        server.kill()
