# Park irrigation veto network
A UDP server that decides which of a park's sprinkler valves may run. Controllers send heartbeats that ask for water, safety devices send heartbeats that can veto it, and the server tells each controller what its valves should do.

## Running it
    stet build
    tmp/main --park park.json --listen 127.0.0.1:7400 --data data

park.json gives each zone's controller, and lists the safety devices, any of which may veto any zone. It's read at startup. A park can have 500 zones and 500 safety devices, and a name is 1 to 32 of `a-z`, `0-9` and `-`. It may also list [water mains](#water-mains).

The data folder keeps the epochs and the vetoes. After the first run, set `DATA_THERE=1`, so that the server refuses to start if it's missing. **Senders don't sign in, so listen only on a private network.** Anyone who can reach the port can speak in a sender's name, and lift its veto.

Every fresh heartbeat is synced to disk before it's answered, so the disk has to sync in well under a second. The largest park, with every device naming every zone, writes about 15 MB a second. Give it 256 MB of memory: it uses 85 MB, and up to 150 MB while the disk is failing or just after a [renaming](#renaming).

Then paste this into bash, in another terminal:

    ask() { { echo "$*" >&3; timeout 2 dd bs=64k count=1 status=none <&3; } 3<> /dev/udp/127.0.0.1/7400; }
    ask control north 1 1 lawn=open   # valves north 1 1 10000 lawn=open roses=closed:idle
    ask safety leak 1 1 lawn=veto     # noted leak 1 1 lawn=veto
    ask control north 2 1 lawn=open   # valves north 2 1 10000 lawn=closed:vetoed roses=closed:idle
    ask status vetoes lawn            # vetoes lawn leak
    ask safety leak 1 2 lawn=clear    # noted leak 1 2 lawn=clear
    ask control north 1 2 lawn=open   # stale north 1 2 2 1
    ask control north 2 2 lawn=open   # valves north 2 2 10000 lawn=open roses=closed:idle
    ask status zones                  # zones lawn=open roses=closed:idle meadow=closed:quiet

### Renaming
When a zone or a device leaves the park file, the next start forgets its clears. So if it comes back, an older veto may count. Vetoes, epochs and numbers are never forgotten, and those of names that have left come on top of the 256 MB:

| For each | Add | It uses about |
|-|-|-|
| Controller or device that has left | 1 KB | 350 bytes |
| Standing veto whose zone or device has left | 500 bytes | 200 to 350 bytes |

So renaming all of the largest park's senders adds 1 MB. Renaming its zones adds nothing if they're clear, and 125 MB if every device vetoes every zone. A device's vetoes are all written with each of its heartbeats, so it's best to lift them before a renaming.

Earlier versions kept every clear. Their data still opens, but its first start may need more memory.

## Water mains
Zones that share a main take turns, so that they never draw more than it can carry. Add the mains to park.json like this:

    "mains": {"east": {"capacity": 100, "turn_seconds": 900, "flows": {"lawn": 60, "meadow": 70}}}

There can be 500 mains, named as zones are. All three fields are required. Capacities and flows are whole liters a minute, from 1 to 1,000,000, and a turn is 1 to 86,400 seconds. The server exits with 2 if the file breaks these limits. It also does, naming the zone, if a main's zone isn't in `zones`, is on two mains, or has a flow above the capacity. A zone on no main never waits.

1. **Each main has a line.** A zone is in it, running or not, while its controller is live and asks for it, and nobody vetoes it. It joins at the back, and loses its place the moment any of that stops being true. Zones that go to the back on the same heartbeat go in the order of `zones`. A new epoch costs no place, and nor does a failing disk.
2. **A zone's flow is *reserved*** until ten seconds after its controller was last answered `open` for it, whatever happens meanwhile, since its valve may still be running.
3. **First come, first served.** A zone is only `open` if the main can carry it, the zones ahead of it and the reserved zones, each counted once. Otherwise it's `closed:waiting`, unless it's closed for another reason.
4. **Zones take turns.** A turn begins when a zone is first answered `open` in its present place. The first fresh heartbeat that asks for it `turn_seconds` or more later sends it to the back, and is answered from there. So if nobody is waiting, it stays open.
5. **After a start, no zone on a main opens for ten seconds.** Lines begin empty, and form meanwhile.

A veto that counts takes its zone out of line even from a stale or malformed heartbeat, and so may let another zone open. Otherwise such heartbeats change no line, turn or reservation. Nor does asking for the status.

- A handover leaves a gap of about ten seconds, while the last zone's reservation runs out.
- A controller should count its watering time only while it's answered `open`.
- New mains, flows and capacities are only sure to be kept from ten seconds after the restart that reads them.

### Hurrying a zone
On the server's own machine, `hurry ZONE` moves a zone to the front of its main's line, even ahead of one that was hurried earlier. The others keep their order, and the reply is the main's status. With the main above, paste this in the first ten seconds after a start:

    ask control north 3 1 lawn=open     # valves north 3 1 10000 lawn=closed:waiting roses=closed:idle
    ask control south 1 1 meadow=open   # valves south 1 1 10000 meadow=closed:waiting
    ask hurry meadow                    # main east 0 100 meadow=closed:waiting lawn=closed:waiting

- **It never cuts off a zone in its turn.** If going to the front would, the hurried zone goes right behind the last zone whose turn has begun. Had the lawn been running above, the reply would be `main east 60 100 lawn=open meadow=closed:waiting`.
- **It never passes a waiting zone a fourth time.** A hurry *passes* each zone that was ahead of the hurried one and ends up behind it. Once a zone has been passed three times in its present place, no hurry passes it until its turn has begun. The hurried zone then goes right behind the last such zone that's ahead of it, which may be where it already is.
- A zone's count of passes starts again when it loses its place or its turn ends, or the server restarts. Being hurried doesn't change it.
- A zone that's already at the front, or whose turn has begun, stays as it is.
- It reserves nothing and begins no turn. The controller finds out at its next heartbeat.
- The move isn't remembered. Once the zone loses its place or its turn ends, or the server restarts, it's like any other.
- It works during the wait after a start, and while the disk fails.

A refusal changes nothing. It's the first that applies of `error malformed`, `error not-local`, `error unknown-zone` and `error not-in-line`. The last means that the zone is on no main, or isn't in its line just now.

## The protocol
A request is one datagram of words, and so is its reply.

| Request | Reply |
|-|-|
| `control NAME EPOCH NUMBER ZONE=open ZONE=closed …` | `valves NAME EPOCH NUMBER LEASE_MS ZONE=VALVE …`, for all of the controller's zones and any others that it named |
| `safety NAME EPOCH NUMBER ZONE=veto ZONE=clear …` | `noted NAME EPOCH NUMBER ZONE=veto ZONE=clear ZONE=unknown …` once it's on disk, for the zones that it named and any others that it vetoes |
| `status zones` | `zones ZONE=VALVE …` |
| `status senders` | `senders NAME=live NAME=quiet …` |
| `status vetoes ZONE` | `vetoes ZONE NAME …`, or `error unknown-zone` |
| `status main NAME` | `main NAME RESERVED CAPACITY ZONE=VALVE …`, with the total reserved flow and then the line, front first, or `error unknown-main` |
| `hurry ZONE` | What `status main` gives for the zone's main once it has [moved up](#hurrying-a-zone), or `error unknown-zone` or `error not-in-line` |

EPOCH and NUMBER are unsigned 64-bit numbers. A heartbeat is *fresh* if it has a higher epoch than any other from its sender, or the highest epoch and a higher number. A sender is *quiet* ten seconds after its last fresh heartbeat, or if it has sent none since the server started. A heartbeat may name up to 500 zones. A zone that a controller leaves out is closed, and one that a safety device leaves out stays as it was.

| VALVE | Meaning |
|-|-|
| `open` | The water may run |
| `closed:vetoed` | At least one veto stands |
| `closed:quiet` | Its controller is quiet, or hasn't been heard since the server started |
| `closed:idle` | Its controller isn't asking for water |
| `closed:unsaved` | The server can't write to its disk |
| `closed:waiting` | Nothing else is in the way, but its main has no room for it yet |
| `closed:unknown` | It isn't one of this controller's zones |

| Other reply | Meaning |
|-|-|
| `stale NAME EPOCH NUMBER LATEST_EPOCH LATEST_NUMBER` | The heartbeat is a repeat, or a newer one has arrived |
| `unsaved NAME EPOCH NUMBER` | A safety heartbeat has taken effect, but isn't on disk yet |
| `unknown NAME EPOCH NUMBER` | The park file has no such sender in that role |
| `error malformed` | The request was ignored, apart from any vetoes that could be read (see below). A datagram that doesn't begin as a request does gets no reply |
| `error not-local` | Only the server's own machine may ask for the status or hurry a zone, from any of its addresses |

### Vetoes in a stale heartbeat
A veto counts even in a stale heartbeat, unless its device is live and has cleared that zone in a newer one. So while a device is quiet, every veto in its name counts, whatever its epoch and number, and a replacement that starts from a lower epoch can stop the water. The reply is still `stale`, the device stays quiet, and its latest epoch and number don't move. Only a fresh clear lifts a veto. That leaves three limits:
- A replacement's veto may be ignored for ten seconds after the last fresh heartbeat in that name.
- A replacement can lift nothing until its heartbeats are fresh, so give it a higher epoch. A `stale` reply gives the latest.
- A very late packet can close a quiet device's zone.

### Vetoes in a malformed heartbeat
A safety heartbeat is malformed if it has a bad word, or more than 500 zone words. If its name, epoch and number are good and it has at least one well-formed `ZONE=veto`, it's heard as if those vetoes were all that it listed. It's fresh or stale by the usual rule, and is saved before its reply as usual. Its clears never count. The reply is always `error malformed`, even in place of `stale`, `unsaved` or `unknown`. Any other malformed request is ignored whole.

### What a sender has to do
The server can't reach a valve, and replies can be late too, so the last step is up to the senders.
- **Every sender** saves a higher epoch each time it starts, before it sends anything. It sends a heartbeat about every two seconds, each with a higher number. In a large park, heartbeats that are all sent at once may be dropped, so senders should stagger them.
- **A controller** starts with its valves closed, and obeys only the `valves` reply to the last heartbeat that it sent, with its own name and that epoch and number. It closes any valve that the reply doesn't list as `open`, since a zone that has left its care may not be listed at all. It closes all its valves LEASE_MS after it *sent* the last heartbeat whose reply it obeyed. src/world/controller.stet is such a controller.
- **A safety device** repeats each veto, and each clear, in every heartbeat.

So a veto that counts stops the water at the next heartbeat that's answered in time, and within ten seconds whatever packets are lost. But if the server stops before it has saved the veto, the water may run until the device's repeat arrives, and for up to ten seconds more. If the device has died meanwhile, that veto is gone. So as soon as a save fails, the log has `veto on ZONE by NAME isn't saved` for each standing veto that isn't on disk, once each time that it's placed. `veto on ZONE placed by NAME` follows when it reaches the disk, and `veto on ZONE lifted by NAME` when its clear does.

## How it's checked
### Proved of the water
src/world/ joins the server's real rules and saved data to a controller that does what's asked above. Requests and replies may be late, repeated or lost, saves may fail, either side may restart, staff may hurry any zone, and the park file may change. For any zone and any controller:
- Water only runs on a request for it that the controller sent since it last restarted, and less than ten seconds ago. That holds even if the server has never heard of the new epoch.
- Ten seconds after the server hears a veto, fresh or late, the water is off. It's off sooner if the controller obeys the reply to a heartbeat that it sent after that.
- After a veto, the water stays off until a newer clear arrives in the same device's name. If the device was quiet when its veto came, it stays off at least until the next fresh clear, whatever the veto's epoch and number.
- If a fresh heartbeat from the zone's controller is saved and answered at once, the water runs exactly when it asks for that, nobody vetoes the zone, and the answer isn't `closed:waiting`. Only a zone on a main gets that answer.
- A valve only runs within ten seconds of an `open` for its zone, and the flows of all such zones on a main never add up to more than its capacity. This doesn't cover the first ten seconds after a restart with a changed park file.
- Once a zone has been answered `open`, its main has room for it until its turn ends or it leaves the line.
- Once saves succeed, everything that's waiting gets saved, however many saves that takes.
- A restart brings back each sender's epoch, number, vetoes and clears just as they were, unless that sender was waiting to be saved. They're never older than when a heartbeat was last answered `open` or `noted`. The exception is a clear whose device or zone isn't in the new park file, which is forgotten.

The promises about vetoes leave out three kinds:
- One that the server stopped before saving.
- One whose device or zone isn't in the park file.
- One from a live device, if a newer clear from it has already arrived.

These proofs are about what packets mean, and not their text. They use a stand-in for the server's loop, which takes the same steps in any order. They suppose that nobody forges the controller's packets, that it saves its epoch, that its clock keeps time, and that the data folder is never lost or swapped for a copy. **No real controller or valve is checked,** since none is part of this program.

### Proved of the server
The rules, in src/park.stet, src/line.stet and src/sender.stet:
- A controller is answered `open` exactly when the zone is its own, nobody vetoes it, the heartbeat was fresh and is still its newest, it asked for water less than ten seconds ago, nothing is waiting to be saved, and the zone needn't wait for its main. If only the main is in the way, it's answered `closed:waiting`.
- No zone on a main opens in the first ten seconds after a start. An `open` reserves the zone's flow, and no heartbeat takes that back.
- A zone that's still asked for in time, and isn't vetoed, keeps its place until its turn is over. Only a hurry moves it or puts another ahead of it.
- A hurry changes no veto, request, reservation or turn, and takes no room from a zone whose turn has begun.
- When a waiting zone is moved up, the others keep their order. It goes no further back than right behind the last zone that's in its turn, or that was ahead of it and had been passed three times. If there's none, it goes to the front.
- No zone is passed more than three times while it waits in one place.
- A fresh veto from a listed device on a listed zone always counts. A late one counts exactly when the device is quiet or the server holds no newer clear of that zone from it, and a fresh clear is held until it's replaced, or its device or zone leaves the park file. A veto ends exactly when the same device clears that zone in a fresh heartbeat, while both are listed.
- Every veto and clear was sent in a listed device's name. No clear is held for a device or a zone that isn't listed now.
- A stale or malformed heartbeat lifts no veto, and starts or renews no request for water. So away from the mains, it opens no zone, and keeps none open for longer.
- All that's kept of a heartbeat's requests is which of its sender's own zones it asked for.
- A heartbeat changes no other sender's epoch, number, vetoes, clears or request.
- A device is answered `noted` exactly when its heartbeat was fresh and is still its newest, and nothing is waiting to be saved. The vetoes in that answer are exactly its own on the park's zones.
- A listed sender is answered `stale` exactly when its heartbeat was a repeat or a newer one has arrived, and is given its latest epoch and number.

The store, in src/saved.stet. These two are also checked on every save:
- No change makes a sender's epoch and number go back.
- No change forgets a veto, or replaces a veto or a clear with an older one. A clear only replaces a veto if it's newer.

The loop, in src/main.stet and src/serve.stet:
- The server starts with every zone closed, and with all that's in the store except the clears of names that have left.
- Changes only count as saved once a save of those very changes has succeeded.
- One save holds at most 130,000 senders, vetoes and clears in all, unless it's of a single sender.
- Each heartbeat is judged by those rules at the clock's time, and its reply is their answer.
- Nothing but vetoes is taken from a malformed request, and its reply is always `error malformed`.
- A zone is only hurried if the request's source address is one of this machine's. An address can be forged, so the network has to drop packets that do that.
- A hurry that's refused changes nothing.

The proofs take Stet's store at its word, that a change which succeeds is on disk and is there at the next start.

### Only tested
- Reading requests and writing replies. That includes telling which requests are malformed, and finding every veto in one.
- That the loop hears and answers every request that arrives, and carries all that it has heard from one request to the next.
- **That a zone on a main gets its water.** A zone that has room is never told to wait, so it isn't cut off in its turn. Every zone that stays in line gets its turn, however staff hurry others.
- The order of a line, and that a stale or malformed heartbeat can only make room on a main by a veto.
- **That `hurry ZONE` moves that zone when it should.** That includes passing running zones whenever the main can carry them, never moving backward, and staying put if its own turn has begun.
- That the server gives the rules the right time at a start, and for a hurry. The ten-second wait rests on the first, and so does a main's capacity across a restart.
- That the store really keeps epochs and vetoes through a kill, a power loss and a bad disk.
- That the loop keeps trying to save, and that the store takes a large backlog once the disk works.
- That the largest park fits in 256 MB. What's added for names that have left was only measured by hand.
- Reading the park file, the reason that's given for a closed valve, the status and who may ask for it, the reply to a hurry, and the log.

The tests run the real server on a simulated network and disk. src/watering.tests has the controller from the proofs talk to it in the real text, and watches the valve while packets are delayed, repeated and lost. src/model.tests compares the rules with a model, across restarts and changes to the park file. src/malformed.tests checks that a heartbeat with generated mistakes has the same effect as its vetoes alone. src/line_model.tests compares the mains with a model of their own, and src/sharing.tests watches what their valves draw and how long each zone waits. src/saver.tests checks the log against what a restart would lose. The scripts in test/ run the largest park through the built program: with no mains, with 500, and with every zone on one, and then through renamings, disk failures and oversized heartbeats.

## The code
The rules are in park.stet, with what's saved about each sender in sender.stet, each main's line in line.stet, and a count of each zone's vetoes in tally.stet. heartbeat.stet, layout.stet and protocol.stet define the messages, the park file and their text, and status.stet the reports and who may hurry a zone. serve.stet is the loop around them, saved.stet the store, and saver.stet saves the park and logs an outage. src/world/ and src/proofs/ are only there for the proofs and tests, and aren't built into the server.
