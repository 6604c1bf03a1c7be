# Helpers for the scripts that run the built server with the largest park.
# The test runner sets PROGRAM and PORT, and starts each script in an empty folder.
import atexit
import contextlib
import itertools
import json
import os
import resource
import socket
import subprocess
import threading
import time

ADDRESS = ("127.0.0.1", int(os.environ["PORT"]))


# ## Parks


def names(kind):
    return [f"{kind}-{i:03}".ljust(32, "x") for i in range(500)]


ZONES, CONTROLLERS, DEVICES = map(names, ["zone", "controller", "device"])


# Gives each zone a controller of its own.
def one_each(zones=ZONES, controllers=CONTROLLERS):
    return dict(zip(zones, controllers))


# ## The server


# This leaves out the lines about vetoes, of which there can be millions.
def relay_log(server):
    for line in server.stderr:
        if not line.startswith(b"veto on "):
            os.write(2, line)


def launch(zones, devices=DEVICES, **more):
    with open("park.json", "w") as file:
        json.dump({"zones": zones, "safety_devices": devices, **more}, file)
    options = ["--park", "park.json", "--listen", "%s:%d" % ADDRESS, "--data", "data"]
    server = subprocess.Popen([os.environ["PROGRAM"], *options], stdout=subprocess.PIPE, stderr=subprocess.PIPE)
    atexit.register(server.kill)

    # The log goes through a pipe, so that it still works while the server can't write to files.
    threading.Thread(target=relay_log, args=[server], daemon=True).start()
    return server


def start(zones, devices=DEVICES, **more):
    server = launch(zones, devices, **more)
    assert server.stdout.readline() == b"ready\n"
    return server


def stop(server):
    server.terminate()
    assert server.wait(30) == 0


def restart(server, zones, **more):
    server.kill()
    server.wait()
    return start(zones, **more)


@contextlib.contextmanager
def failing_writes(server):
    soft, hard = resource.prlimit(server.pid, resource.RLIMIT_FSIZE)
    resource.prlimit(server.pid, resource.RLIMIT_FSIZE, (1, hard))
    yield
    assert server.poll() is None, f"the server exited with {server.returncode}"
    resource.prlimit(server.pid, resource.RLIMIT_FSIZE, (soft, hard))


# ## Requests

client = socket.socket(socket.AF_INET, socket.SOCK_DGRAM)
client.settimeout(30)
client.connect(ADDRESS)


def pairs(keys, value):
    return "".join(f" {key}={value}" for key in keys)


# Sends requests in bursts that the sockets' buffers can hold, and checks each reply.
def exchange(cases, burst=1):
    for at in range(0, len(cases), burst):
        for request, _ in cases[at : at + burst]:
            client.send(request.encode())
        for request, expected in cases[at : at + burst]:
            reply = client.recv(65535).decode()
            assert reply == expected + "\n", f"{request[:99]} got {reply[:200]}"


# All the senders share one series of numbers, so a new stamp is always fresh.
numbers = itertools.count(1)


def stamp():
    return f"1 {next(numbers)}"


# Each device in turn says `word` of every zone, with the stamp `at` or else a new one.
def report_all(devices, zones, word, at=None, burst=1):
    at, words = at or stamp(), pairs(zones, word)
    exchange([(f"safety {name} {at}{words}", f"noted {name} {at}{words}") for name in devices], burst)


# Each controller in turn asks for its one zone, and gets the next of `valves`.
def request_all(zones, valves, at):
    exchange([
        (f"control {name} {at} {zone}=open", f"valves {name} {at} 10000 {zone}={valve}")
        for (zone, name), valve in zip(zones.items(), valves, strict=True)
    ], burst=50)


@contextlib.contextmanager
def timed(what):
    began = time.monotonic()
    yield
    print(f"{what} took {time.monotonic() - began:.2f} s")


# Sends fresh heartbeats until a reply has `wanted` in it, since a busy server may drop some.
def await_reply(server, sender, words, wanted, seconds=20):
    deadline, reply = time.monotonic() + seconds, "no reply"
    with socket.socket(socket.AF_INET, socket.SOCK_DGRAM) as own:
        own.settimeout(2)
        while wanted not in reply:
            assert server.poll() is None, f"the server exited with {server.returncode}"
            assert time.monotonic() < deadline, f"{sender} wanted {wanted}, and got {reply[:200]}"
            own.sendto(f"{sender} {stamp()} {words}".encode(), ADDRESS)
            with contextlib.suppress(TimeoutError):
                reply = own.recv(65535).decode()


# ## Steps that several scripts take


# Starts the server on each (zones, devices) in turn, and has every device say `word` of every zone.
# Returns the last server, which is still running.
def rename_through(parks, word, after_start=lambda renamings: None):
    server = None
    for renamings, (zones, devices) in enumerate(parks):
        if server:
            stop(server)
        server = start(zones, devices)
        after_start(renamings)
        report_all(devices, zones, word)
    return server


# The last device vetoes the first zone, while writes fail.
def place_unsaved_veto(server, zones, devices):
    await_reply(server, f"safety {devices[-1]}", f"{next(iter(zones))}=veto", "unsaved")


# The first two controllers ask for their zones.
def expect_only_first_zone_vetoed(server, zones):
    (first, its_controller), (second, other_controller) = list(zones.items())[:2]
    await_reply(server, f"control {other_controller}", f"{second}=open", f"{second}=open")
    await_reply(server, f"control {its_controller}", f"{first}=open", f"{first}=closed:vetoed")


# Every sender sends a heartbeat each two seconds, except the three that the two functions above
# speak for. Each controller asks for its zone, and each device clears every zone.
@contextlib.contextmanager
def full_load(zones, devices):
    first_controller, second_controller, *_ = zones.values()
    spoken_for = {first_controller, second_controller, devices[-1]}
    clears, done = pairs(zones, "clear"), threading.Event()
    senders = []
    for (zone, controller), device in zip(zones.items(), devices):
        if controller not in spoken_for:
            senders.append((f"control {controller}", f" {zone}=open"))
        if device not in spoken_for:
            senders.append((f"safety {device}", clears))

    def send():
        with socket.socket(socket.AF_INET, socket.SOCK_DGRAM) as own:
            began = time.monotonic()
            for sent, (sender, words) in enumerate(itertools.cycle(senders)):
                if done.wait(began + 2 * sent / len(senders) - time.monotonic()):
                    return
                own.sendto(f"{sender} {stamp()}{words}".encode(), ADDRESS)

    thread = threading.Thread(target=send)
    thread.start()
    try:
        yield
    finally:
        done.set()
        thread.join()
