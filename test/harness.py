# Helpers for the scripts that run the built server with the largest park.
# The test runner sets PROGRAM and PORT, and starts each script in an empty folder.
import atexit
import json
import os
import socket
import subprocess

ADDRESS = ("127.0.0.1", int(os.environ["PORT"]))


def names(kind):
    return [f"{kind}-{i:03}".ljust(32, "x") for i in range(500)]


ZONES, CONTROLLERS, DEVICES = map(names, ["zone", "controller", "device"])
client = socket.socket(socket.AF_INET, socket.SOCK_DGRAM)
client.settimeout(30)
client.connect(ADDRESS)


def launch(zones, devices, **more):
    with open("park.json", "w") as file:
        json.dump({"zones": zones, "safety_devices": devices, **more}, file)
    options = ["--park", "park.json", "--listen", "%s:%d" % ADDRESS, "--data", "data"]
    server = subprocess.Popen([os.environ["PROGRAM"], *options], stdout=subprocess.PIPE)
    atexit.register(server.kill)
    return server


def start(zones, **more):
    server = launch(zones, DEVICES, **more)
    assert server.stdout.readline() == b"ready\n"
    return server


def stop(server):
    server.terminate()
    assert server.wait(30) == 0


def restart(server, zones, **more):
    server.kill()
    server.wait()
    return start(zones, **more)


def pairs(keys, value):
    return "".join(f" {key}={value}" for key in keys)


# Sends requests in bursts that the sockets' buffers can hold, and checks each reply.
def exchange(cases, burst=1):
    for at in range(0, len(cases), burst):
        for request, _ in cases[at : at + burst]:
            client.send(request.encode())
        for request, expected in cases[at : at + burst]:
            reply = client.recv(65535).decode()
            assert reply == expected + "\n", f"{request[:99]} got {reply[:200]}"
