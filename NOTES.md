# Notes

## Rules that must always hold
1. A zone only gets water while its controller is live and asks for it, and nobody vetoes it. No number of requests or hurries changes that.
2. Only a fresh, well-formed heartbeat lifts a veto, turns the water on or keeps it on for longer, and a veto is only lifted by a clear in its own device's name. A sender's latest epoch and number never go back. Silence, restarts and renaming change none of this. The one exception is that a veto in a stale or malformed heartbeat takes its zone out of line, which may make room for another.
3. A readable veto from a listed device closes its listed zone, unless that device is live and has cleared the zone in a newer heartbeat.
4. When nothing stands in the way, a zone whose controller asks for water gets it. So while heartbeats get through and the disk works, every zone that stays in line gets its turn, however staff hurry others.
5. The zones that are really watering on a main never draw more than its capacity, whatever packets are late, repeated or lost, and whoever restarts.
6. A zone that stays in line is never cut off in its turn to make room for another.
7. Only the server's own machine can hurry a zone.
8. Once the disk works again, a running server saves every standing veto, and watering resumes.

## Other rules
### Senders and vetoes
- Until the server hears of a controller's new epoch, a delayed open can make the status show `open` for up to ten seconds, though the water stays off.
- A quiet device with no veto stops no water.
- If one heartbeat says both things about a zone, `closed` or `veto` wins.
- Whether a device is live is judged as its veto arrives. A veto that was ignored doesn't begin to count when the device goes quiet, but its next repeat does.
- An old device's delayed clear, if it's still fresh, lifts its replacement's veto. A repeat of that veto counts again ten seconds later.
- A malformed heartbeat's vetoes are heard even if they're all on unlisted zones, so a fresh one still moves its device's epoch and number, and makes it live.
- A heartbeat that's answered `unknown` leaves no trace, and nor does a veto or a clear for a zone that isn't listed.
- A device that becomes a controller keeps its epoch, number and vetoes, but its clears are forgotten.
- An operator lifts a dead device's veto in that device's name. Keep it listed, and send `safety NAME 0 0`, whose `stale` reply gives its latest epoch and number. Then send a clear with that epoch and the next number. Go no higher, or if the device comes back, it can lift nothing until it catches up, and its vetoes on that zone are ignored for ten seconds after that clear.
- The highest epoch and number lock a name for good, a controller's too. Nothing in that name is fresh again, so a device's vetoes can't be lifted, and a controller needs a new name.

### The disk
- While the disk fails, vetoes and new epochs still take effect, and every zone is closed. The server tries to save each second. If it's stopped first, it exits with 1, and what wasn't saved is lost as if it had never arrived.
- If the server starts on a failing disk, as after a power loss, saving may take up to about a minute to resume once the disk works.
- While a sync hangs, the server hears and answers nothing, not even the status. So valves close as their leases run out, and after ten seconds controllers are quiet and their zones lose their places. Afterward, a queued heartbeat can make a dead controller look live for ten seconds.
- A veto that's placed and lifted between two saves is never saved, and isn't logged as placed or as lifted.
- A saved veto that's lifted and placed again while the disk fails is still on disk, so it isn't logged as unsaved. It is logged if a save of heartbeats in that outage may have been written, as when a sync fails.
- A veto can be `noted` and then lost if the data folder is swapped while the server runs.
- Data from versions that kept every clear still opens, but its first start may need more memory.
- A million vetoes from one device is beyond the program. A sender is saved as one row, and the store refuses a row of over 64 MiB, which would keep every zone closed. Getting there takes over 2,000 renamings of 500 vetoed zones.

### Mains
- A main may have no zones, and may share its name with a zone or a sender.
- A zone loses its place in line even if its veto is lifted, or its controller asks again, before the next reply.
- An `open` reserves its flow and begins a turn even if the reply is lost. A heartbeat that's overtaken before it's answered does neither.
- While the disk fails, a turn that has begun still ends on time, though its zone gets no water meanwhile. A turn that hasn't begun isn't used up.
- A stale or malformed heartbeat changes a line only by its vetoes, and asking for the status changes nothing.
- A hurry works during the wait after a start, and while the disk fails. It isn't remembered once the zone loses its place or its turn ends, and a restart forgets both hurries and counts of passes.
- A hurry takes effect as it's answered. Heartbeats that arrive along with it have all been heard by then, and those that came before it have been answered.
- A hurry may pass a zone that the status shows as `open`, and make it wait, if its controller hasn't been answered `open` yet.
