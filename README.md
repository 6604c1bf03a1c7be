# Park irrigation veto network
This UDP server decides which of a park's sprinkler valves may run. The park is divided into *zones*, each with one valve and one *controller* that asks for water. *Safety devices*, such as leak detectors, can veto any zone. A vetoed zone gets no water, even though packets arrive late, twice or never.

## Try it
Build the server, and start it on the sample park:

    stet build
    tmp/main --park park.json --listen 127.0.0.1:7400 --data data

When it prints `ready`, paste this into bash in another terminal. The controller `north` asks to water the lawn, and the device `leak` stops it for a while. Each comment shows the reply.

    ask() { { echo "$*" >&3; timeout 2 dd bs=64k count=1 status=none <&3; } 3<> /dev/udp/127.0.0.1/7400; }
    ask control north 1 1 lawn=open   # valves north 1 1 10000 lawn=open roses=closed:idle
    ask safety leak 1 1 lawn=veto     # noted leak 1 1 lawn=veto
    ask control north 2 1 lawn=open   # valves north 2 1 10000 lawn=closed:vetoed roses=closed:idle
    ask status vetoes lawn            # vetoes lawn leak
    ask safety leak 1 2 lawn=clear    # noted leak 1 2 lawn=clear
    ask control north 1 2 lawn=open   # stale north 1 2 2 1
    ask control north 2 2 lawn=open   # valves north 2 2 10000 lawn=open roses=closed:idle
    ask status zones                  # zones lawn=open roses=closed:idle meadow=closed:quiet

The server remembers those numbers, so to run an example again, stop it with Ctrl-C and delete its data folder.

## Heartbeats, epochs and vetoes
**Heartbeats.** Controllers and devices are both *senders*, and each sends a short message, its *heartbeat*, about every two seconds. A controller's says which zones it wants open, and any that it leaves out are closed. The reply tells it what each valve may do for the next ten seconds, which is its *lease*.

**Epochs.** A heartbeat carries its sender's *epoch*, which goes up at each restart, and a *number* within that epoch. It's *fresh* if it has a higher epoch than any other from its sender, or the highest epoch and a higher number. Otherwise it's *stale*, and can't turn the water on. Above, north's delayed `1 2` is stale because `2 1` has arrived. A sender is *live* for ten seconds after a fresh heartbeat. After that, or once the server restarts, it's *quiet*, and a quiet controller's zones close.

**Vetoes.** A device's heartbeat can veto a zone or *clear* it, and a zone that it leaves out stays as it was. A veto stands until the same device clears that zone in a fresh heartbeat, whoever restarts or goes quiet. It stops the water at the controller's next reply, and within ten seconds whatever packets are lost.

Since a missed veto is worse than a dry lawn, a faulty heartbeat can still place one:
- **A stale heartbeat's veto counts,** unless its device is live and has cleared that zone in a newer one. The reply is still `stale`, and the device doesn't become live. So a very late packet can close a quiet device's zone. A replacement with a lower epoch can stop the water once the old device is quiet, but it needs a higher epoch to lift anything.
- **A malformed heartbeat's vetoes count,** if it has a good name, epoch and number, and at least one well-formed `ZONE=veto`. It's heard and saved as if they were all that it listed, but the reply is always `error malformed`.

## The protocol
A request is one datagram of words, and so is its reply. EPOCH and NUMBER are unsigned 64-bit numbers, and a heartbeat is malformed if it has a bad word or more than 500 zone words.

| Request | Reply |
|-|-|
| `control NAME EPOCH NUMBER ZONE=open ZONE=closed …` | `valves NAME EPOCH NUMBER LEASE_MS ZONE=VALVE …`, for all of its zones and any others that it named |
| `safety NAME EPOCH NUMBER ZONE=veto ZONE=clear …` | `noted NAME EPOCH NUMBER ZONE=veto ZONE=clear ZONE=unknown …` once it's on disk, for the zones that it named and any others that it vetoes |
| `status zones` | `zones ZONE=VALVE …` |
| `status senders` | `senders NAME=live NAME=quiet …` |
| `status vetoes ZONE` | `vetoes ZONE NAME …`, or `error unknown-zone` |
| `status main NAME` | `main NAME RESERVED CAPACITY ZONE=VALVE …`, with the [main's](#water-mains) reserved flow and its line, front first, or `error unknown-main` |
| `hurry ZONE` | The status of the zone's main once it has [moved up](#hurrying-a-zone) |

| VALVE | Meaning |
|-|-|
| `open` | The water may run |
| `closed:vetoed` | At least one veto stands |
| `closed:quiet` | Its controller is quiet |
| `closed:idle` | Its controller isn't asking for water |
| `closed:unsaved` | The server can't write to its disk |
| `closed:waiting` | Nothing else is in the way, but its main has no room for it yet |
| `closed:unknown` | It isn't one of this controller's zones |

| Other reply | Meaning |
|-|-|
| `stale NAME EPOCH NUMBER LATEST_EPOCH LATEST_NUMBER` | The heartbeat is a repeat, or a newer one has arrived |
| `unsaved NAME EPOCH NUMBER` | A safety heartbeat has taken effect, but isn't on disk yet |
| `unknown NAME EPOCH NUMBER` | The park file has no such sender in that role |
| `error malformed` | The request was ignored, apart from its vetoes. A datagram that doesn't begin as a request does gets no reply |
| `error not-local` | Only the server's own machine may ask for the status or hurry a zone, from any of its addresses |

The server can't reach a valve, so the last step is up to the senders:
- **Every sender** saves a higher epoch each time it starts, before it sends anything, and gives each heartbeat a higher number. In a large park, heartbeats that are all sent at once may be dropped, so senders should stagger them.
- **A controller** starts with its valves closed. It obeys only the `valves` reply with its own name and its last heartbeat's epoch and number, and closes any valve that isn't listed there as `open`. It closes them all LEASE_MS after it *sent* the last heartbeat whose reply it obeyed. src/world/controller.stet is such a controller.
- **A safety device** repeats each veto and each clear in every heartbeat.

## Water mains
Zones that share a water main take turns, so that they never draw more than it can carry. A zone on no main never waits.

1. **Each main has a line.** A zone is in it, running or not, while its controller is live and asks for it, and nobody vetoes it. It joins at the back, and loses its place the moment any of that stops being true. Zones that go to the back together go in the order of the park file's `zones`. A new epoch or a failing disk costs no place.
2. **A zone's flow is *reserved*** for ten seconds after each `open`, whatever happens meanwhile, since its valve may still be running. So a handover leaves a gap of about ten seconds, and a controller should only count its watering time while it's answered `open`.
3. **The first to come is served first.** A zone is only `open` if the main can carry it, the zones ahead of it and the reserved zones, each counted once.
4. **A turn begins** when a zone is first answered `open` in its present place. The first fresh heartbeat that asks for it `turn_seconds` or more later sends it to the back, and is answered from there. So if nobody is waiting, it stays open.
5. **After a start, no zone on a main opens for ten seconds.** Lines begin empty, and form meanwhile. A new main, flow or capacity is only sure to be respected from then on.

In park-with-main.json, the east main carries 100 liters a minute. The lawn draws 60, the meadow 70 and the roses 30. Stop the first server, and start this one:

    tmp/main --park park-with-main.json --listen 127.0.0.1:7400 --data tmp/data

Then paste this where you defined `ask`. The roses would fit beside the lawn, but they wait behind the meadow until staff hurry them.

    sleep 10
    ask control north 1 1 lawn=open              # valves north 1 1 10000 lawn=open roses=closed:idle
    ask control south 1 1 meadow=open            # valves south 1 1 10000 meadow=closed:waiting orchard=closed:idle
    ask control north 1 2 lawn=open roses=open   # valves north 1 2 10000 lawn=open roses=closed:waiting
    ask status main east                         # main east 60 100 lawn=open meadow=closed:waiting roses=closed:waiting
    ask hurry roses                              # main east 60 100 roses=open lawn=open meadow=closed:waiting

### Hurrying a zone
`hurry ZONE` moves a zone to the front of its line, even ahead of one that was hurried earlier, and the others keep their order. It reserves nothing and begins no turn, and the controller finds out at its next heartbeat. There are three exceptions:
- **A zone whose own turn has begun stays where it is.**
- **No zone is cut off in its turn.** If going to the front would do that, the hurried zone goes right behind the last zone that it would cut off.
- **No zone is passed a fourth time before its turn begins.** The hurried zone goes right behind the last one ahead of it that has been passed three times, which may be where it already is. A zone's count starts again when it loses its place or its turn ends, but not when it's hurried.

A refusal changes nothing. It's the first that applies of `error malformed`, `error not-local`, `error unknown-zone` and `error not-in-line`, which also covers a zone on no main.

## Running a real park
**Listen only on a private network.** Senders don't sign in, so anyone who can reach the port can lift a veto in its device's name. The server knows its own machine by a datagram's source address alone, so the network has to drop packets that forge it.

**The park file** is read at startup, and the two samples show its form. It can have 500 zones, 500 safety devices and 500 mains, and a name is 1 to 32 of `a-z`, `0-9` and `-`. A main needs a `capacity` and `flows` in whole liters a minute, from 1 to 1,000,000, and `turn_seconds` from 1 to 86,400. The server exits with 2 if the file breaks these limits. It also does, naming the zone, if a main's zone isn't in `zones`, is on two mains, or has a flow above the capacity.

**The data folder** keeps the epochs and the vetoes. After the first run, set `DATA_THERE=1`, so that the server refuses to start if it's missing. Every fresh heartbeat is synced before it's answered, so the disk has to sync in well under a second. The largest park, with every device naming every zone, saves about 16 MB a second.

**The log** says `veto on ZONE placed by NAME` or `veto on ZONE lifted by NAME` once that's on disk. When a save fails, it says `veto on ZONE by NAME isn't saved` for each standing veto that isn't on disk, once each time that it's placed. If the server stops then, the water may run until ten seconds after the device repeats that veto, so a dead device's veto is lost.

**Give it 256 MB of memory.** The largest park uses about 60 MB, and about twice that while the disk is failing.

**Renaming** a zone or a device makes the next start forget its clears, so if the name comes back, an older veto may count. Vetoes, epochs and numbers are never forgotten. On top of the 256 MB, add 1 KB for each sender that has left the park file, and 500 bytes for each standing veto whose zone or device has left. A device's vetoes are all written with each of its heartbeats, so it's best to lift them before a renaming.

NOTES.md has the rules that must always hold, the rarer cases, and how to lift a dead device's veto.

## What's proved
**These are proved of the water,** in src/world/, for a controller that does what's asked above. Packets may be late, repeated or lost, saves may fail, either side may restart, staff may hurry any zone, and the park file may change.
- Water only runs on a request that its controller sent since it last restarted, and less than ten seconds ago.
- Ten seconds after the server hears a veto, the water is off, and it stays off until a newer clear arrives in that device's name. This leaves out a veto that the server stopped before saving, one whose device or zone isn't listed, and one from a live device whose newer clear had already arrived.
- If a controller's fresh heartbeat is saved and answered at once, the water runs exactly when it asks, nobody vetoes the zone, and the zone isn't told to wait for its main.
- A main's valves never draw more than its capacity, except in the first ten seconds of a changed park file. A main keeps room for a zone whose turn has begun.
- Once saves succeed, everything that's waiting gets saved. A restart loses no epoch or veto that an `open` or a `noted` rested on.

Those proofs join the server's real rules to a stand-in for its loop, and are about what packets mean and not their text. They suppose that nobody forges the controller's packets, that its clock keeps time, and that the data folder is never lost or replaced. **No real controller or valve is checked.**

**These are proved of the server itself,** taking Stet's store at its word that a change which succeeds is on disk.
- A controller is answered `open` exactly when the zone is its own, its heartbeat was fresh and is still its newest, it asked less than ten seconds ago, nobody vetoes the zone, everything is saved, and the zone needn't wait for its main.
- A listed device's veto on a listed zone counts unless the device is live and the server holds a newer clear. It ends exactly when that device clears the zone in a fresh heartbeat, while both are listed.
- A stale or malformed heartbeat lifts no veto, and starts or renews no request for water. No heartbeat changes another sender's epoch, vetoes or request.
- A device is only answered `noted` once everything is saved, and is told exactly its own vetoes on the park's zones.
- No zone on a main opens in the first ten seconds after a start. One that's still asked for and isn't vetoed keeps its place until its turn is over, unless a hurry moves it or passes it.
- A hurry has to come from one of this machine's addresses. It changes no veto, request, reservation or turn, keeps the others in order, and passes no zone a fourth time before its turn.
- No save takes an epoch or a number back, forgets a veto, or replaces one with an older clear. That's also checked on every save.

## What's only tested
- Tests check that requests are read and replies are written correctly, which includes telling which heartbeats are malformed and finding every veto in them.
- They check that the loop hears and answers every request, keeps trying to save, and gives the rules the right time at a start and for a hurry. A main's capacity across a restart rests on that time.
- They check that **every zone in line gets its turn,** in the right order, and that **a hurry moves its zone as far as it should.**
- They check that the store really keeps epochs and vetoes through a kill, a power loss and a bad disk.
- They check the park file's limits, the reason that's given for a closed valve, the status and who may ask for it, the log, and this page's examples.
- They check that the largest park fits in 256 MB. The other figures for memory and the disk were measured by hand.

To run the proofs and the tests, use `stet prove --thorough` and then `stet test --thorough --scripts`.

## The code
| Where | What it has |
|-|-|
| src/main.stet, serve.stet | The start, and the loop that hears a batch of requests, saves it and replies |
| src/park.stet, src/park/ | The rules for hearing, saving, valves and answers |
| src/sender.stet, tally.stet | What's kept of each sender, and a count of each zone's vetoes |
| src/line.stet, src/line/ | Each main's line, and hurrying |
| src/saver.stet, saved.stet | Saving and the log of an outage, and the store |
| src/protocol.stet, status.stet | The text of requests and replies, and what staff can ask for |
| src/heartbeat.stet, valve.stet, layout.stet | The types of a heartbeat, a valve and the park file |
| src/timing.stet, batching.stet | The time limits, and the sizes of a batch and a save |
| src/world/, src/proofs/ | The proofs about water, and lemmas, which aren't built into the server |
| src/*.tests, src/testing/ | Tests on a simulated network and disk or against a model, and their helpers |
| test/ | Scripts that run the largest park through the built program |
