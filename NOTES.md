# Notes

## Open questions about the spec
- **Could one device ever hold a million vetoes?** A sender is saved as one row, and the store refuses a row of over 64 MiB, which would keep every zone closed, against rule 14. It takes over 2,000 renamings of all 500 zones, each while the same device vetoes them all. For now that's taken not to happen.

## Rules that must always hold
1. A zone under a veto gets no water, however many requests say open.
2. A veto stands until its own sender lifts it with a fresh clear. Silence doesn't lift it, and nor does another sender, a late packet or a restart.
3. A stale or malformed heartbeat never lifts a veto, turns the water on or keeps it on for longer, even after the server restarts. The one exception is that its veto takes a zone out of its main's line, which may make room for another.
4. A zone closes when its controller goes quiet.
5. When nothing stands in the way, a zone whose controller asks for water gets it.
6. A readable veto from a listed device closes its listed zone, unless that device is live and has cleared the zone in a newer heartbeat.
7. A sender's latest epoch and number never go back.
8. The zones that are really watering on a main never draw more than its capacity, whatever packets are late, repeated or lost, and whoever restarts.
9. While heartbeats get through and the disk works, every zone that stays in line gets its turn, however staff hurry others.
10. A zone that stays in line is never cut off in its turn to make room for another.
11. Only the server's own machine can hurry a zone.
12. Hurrying never gives water to a zone that's vetoed, or that its controller isn't asking for.
13. Renaming never lifts a veto, or makes a stale heartbeat fresh.
14. Once the disk works again, a running server saves every standing veto, and watering resumes.

## Other rules
- The network is private, and senders don't sign in. Anyone who can reach the port can speak in a sender's name, which includes lifting its veto.
- A zone has one controller, which has to ignore replies to an old epoch. Until the server hears of the newer epoch, a delayed open can make the status show `open` for up to ten seconds, though the water stays off.
- A device that restarts has to lift each of its vetoes by name. A quiet device with no veto stops no water.
- If one heartbeat says both things about a zone, `closed` or `veto` wins.
- Whether a device is live is judged as its veto arrives. A veto that was ignored doesn't begin to count when the device goes quiet, but its next repeat does.
- A malformed heartbeat's vetoes are heard even if they're all on unlisted zones, so a fresh one still moves its device's epoch and number, and makes it live.
- A name keeps its epoch, number and vetoes when it leaves the park file or changes its role. A heartbeat that's answered `unknown` leaves no trace, and nor does a veto or a clear for a zone that isn't listed.
- A device that becomes a controller has left the park file as a device, so its clears are forgotten.
- For now, an operator lifts a veto in its device's name. So once that name has used the highest possible epoch and number, its vetoes can't be lifted.
- To lift a dead device's veto, keep it listed, and send `safety NAME 0 0`, whose `stale` reply gives its latest epoch and number. Then send a clear in its name with that same epoch and the next number. Go no higher, or if the device comes back, it can lift nothing until it catches up, and its vetoes on that zone are ignored for ten seconds after that clear.
- While the disk fails, vetoes and new epochs still take effect, and every zone is closed. The server tries to save each second. If it's stopped first, it exits with 1, and what wasn't saved is lost as if it had never arrived.
- If the server starts on a failing disk, as after a power loss, saving may take up to about a minute to resume once the disk works.
- While the disk fails, a turn that has begun still ends on time, though its zone gets no water meanwhile. A turn that hasn't begun isn't used up.
- A saved veto that's lifted and placed again while the disk fails is still on disk, so it isn't logged as unsaved. It is logged if a save in that outage may have been written, as when a sync fails.
- While a sync hangs, the server answers nothing, not even the status, and valves close as their leases run out.
- The log has a line for each veto that's placed or lifted, written once that's saved. One that's placed and lifted between two saves is never saved, and gets neither line.
- A zone loses its place in line even if its veto is lifted, or its controller asks again, before the next reply. A heartbeat that's overtaken before it's answered reserves nothing and begins no turn.
- An `open` reserves its flow and begins a turn even if the reply is lost.
- A hurry takes effect as it's answered. Heartbeats that arrive along with it have all been heard by then, and those that came before it have been answered.
- A hurry may pass a zone that the status shows as `open`, and make it wait, if its controller hasn't been answered `open` yet.
- The server's own machine is known by a datagram's source address alone, so the network has to drop packets that forge it.
- If a sync hangs for ten seconds, the server hears nobody, so controllers go quiet and their zones lose their places.
- A main may have no zones, and may share its name with a zone or a sender.
