# Reviews

## 2027-01-06, of a3bad97
**No bug found.** Some gaps could hurt a user, and they're listed below for the owner.

### What was tried
All of this ran against the built program on loopback, except where it says otherwise.
- The ticket's cases 1 to 6, and README.md's examples. There was no second machine, so case 7 was only seen in src/status.tests, which passes.
- A new model of README.md's mains and hurrying, in real time, on 60 mains with vetoes, repeats, quiet controllers and kills. All 96,000 replies agreed, including 11,500 hurries of a waiting zone.
- Odd requests: empty, full-sized, not text, two in one datagram, numbers at and past their limits, the wrong role, and IPv6. Park files that are cut short, or have a repeated or mistyped key or a bad number. A second server on the same port.
- The largest park at its real rate for 150 seconds, with writes failing for 30 of them. It kept up and recovered, and used the memory that README.md says.
- 25 kills while busy, which lost no `noted` veto, clear or epoch. All of 250,000 vetoes were logged.
- The data folder reached through a link, missing or emptied, and its journal cut short, changed or removed. With `DATA_THERE=1`, the server either had all its data or refused to start. Removing or replacing the data while it runs closes every zone, but see gap 6.

### Gaps for the owner to decide
Each was seen, and the worst come first. The park is the ticket's, with a second device, `wind`. README.md or NOTES.md allows or names them all, except where it says otherwise.

1. **One packet can close a zone for good.** After `safety leak 18446744073709551615 18446744073709551615 orchard=veto`, nothing can lift the veto, not even a restart with `leak` out of the park file. The same stamp in a `control north` heartbeat makes all of north's later ones `stale`, which NOTES.md doesn't mention. Senders don't sign in, so a stranger or a faulty device can do either. The ways out are a new name for the zone or the controller, or losing all the data. Should an operator be able to reset a sender?
2. **A veto that wasn't saved is lost in a restart.** With writes failing, `safety leak 1 1 orchard=veto` gets `unsaved`. The server then stops with 1, and once it's started again, `control south 1 2 orchard=open` gets `orchard=open`. If the device has died meanwhile, the veto never comes back, and the log doesn't name it.
3. **A dead device's late clear overrules its replacement's veto.** Send `safety leak 5 1 orchard=clear`. For ten seconds, a replacement's `safety leak 1 1 orchard=veto` is ignored. After that its veto counts, but if the old device's delayed `safety leak 5 2 orchard=clear` then arrives, it lifts the veto, and the replacement is ignored again while the orchard is answered `open`. That clear is fresh by README.md's rule, though NOTES.md's rule 2 reads as if no late packet could do this.
4. **Hurrying one zone over and over keeps another dry.** With four-second turns, `hurry lawn` after each of north's heartbeats kept the meadow waiting for all of the 40 seconds tried. This is an open question in NOTES.md.
5. **A hurried zone may not reach the front, as the ticket says it does.** With the lawn running, `hurry meadow` gets `main east 60 100 lawn=open meadow=closed:waiting`. So staff may wait out a whole turn, which can be a day. This is the other open question.
6. **A veto can be `noted` just after the data folder is swapped.** While the server runs, rename the folder and put a copy in its place. If it saved something just before, the next `safety leak 1 1 orchard=veto` still gets `noted`, and only later ones get `unsaved`. A restart on the copy, even with `DATA_THERE=1`, answers `orchard=open`. README.md only supposed that the folder isn't lost.
7. **If the largest park's devices all send at once, many heartbeats are dropped unlogged.** 500 devices each named 500 zones, every two seconds. Spread over 200 ms, all were answered, and over 30 ms, 52% to 95% were. Sent within 2 ms and always in the same order, over 100 devices were never heard, and the last one's veto left its zone `open` for all of the 30 seconds tried. That's faster than a park's network is likely to be, and the spec lets packets be lost. But README.md doesn't tell senders to stagger their heartbeats.
8. **A veto that can't be read stops nothing.** `safety wind 1 x orchard=veto` gets `error malformed`, as does `safety wind 1 1 orchard=veto` with a NUL byte at its end. `safety wind 1 1 orchrad=veto` gets `noted wind 1 1 orchrad=unknown`. The orchard stays `open`, and only the device is told.
9. **A new main can be overdrawn for ten seconds.** Open the lawn and the meadow with no main, and restart with the ticket's park. Their leases still allow 130 liters a minute, while `status main east` gives `main east 0 100`.

NOTES.md also says that a forged source address can hurry a zone. That wasn't tried, since it needs another machine.

## 2027-01-06, second review, of aa393f0
**Three bugs found.** All need the largest park, and none was seen in a small one. The review above still stands, and its gaps aren't repeated here.

### Bugs, worst first
The park has 500 zones, each with its own controller, 500 devices and no mains, and every name has 32 characters. At *full load*, every sender sends a heartbeat each two seconds, spread evenly, and each device clears all 500 zones. `STET_MEMORY=256M` gives the server the memory that README.md asks for. To *rename* zones, stop the server, change their names in the park file, start it on the same data, and have the senders use the new names. The park never has more than 500 zones.

1. **Once zones have been renamed, the server runs out of memory and dies, which can lose a veto.**
   - Input: with `STET_MEMORY=256M`, run at full load, rename 100 zones, and run at full load again. Make writes fail, by `prlimit --pid PID --fsize=1:unlimited`. The last device sends `safety DEVICE 2 1 ZONE=veto`, gets `unsaved`, and goes silent, while the rest carry on.
   - Right answer: the server keeps serving, with that zone `closed:vetoed`, and saves the veto when the disk works again. README.md says that 256 MB is enough for the largest park, even while the disk is failing, and NOTES.md that vetoes still take effect then.
   - What it did: within about two seconds it exited with 101, logging `tasks are being stopped at the limit of 256 MB`. After a restart on a good disk, the vetoed zone was answered `open`. It died in all three tries, and never without the renaming.
   - It also dies on a good disk. Rename all 500 zones twice, with one heartbeat from each device after each start. In the last round, 429 got `noted` and 17 `unsaved`, and then it exited with 101. Four more starts on that data each died before all the devices had been heard.
2. **Malformed heartbeats can kill the server.**
   - Input: with `STET_MEMORY=256M`, each device sends `safety DEVICE 1 1` clearing all 500 zones. Then each sends `safety DEVICE 1 2 z0=veto z1=veto … z5899=veto`, which is 64 KB and names no zone of the park. Each waits for the reply to the one before.
   - Right answer: `error malformed` 500 times, and the server carries on. README.md allows for a heartbeat with more than 500 zone words, and NOTES.md says that a veto for an unlisted zone leaves no trace.
   - What it did: it answered 328 of them, and then exited with 101 at the memory limit, so no valve got an answer. It would take faulty firmware in most devices, or one stranger who knows their names.
3. **After enough renaming, the server never recovers from a passing disk failure, however much memory it has.**
   - Input: with no memory limit, rename all 500 zones five times, with a heartbeat from each device after each start. At full load, make writes fail with ENOSPC for about 15 seconds, and then let them work. Few parks will be renamed so often.
   - Right answer: saving and watering resume, as they did after three and four renamings. NOTES.md's rule 5 gives a zone water when nothing stands in the way.
   - What it did: 30 seconds later, on a good disk, every reply was still `unsaved` or `closed:unsaved`. A new veto got `unsaved`, the server exited with 1 when it was stopped, and after a restart that zone was answered `open`. In a run with seven renamings, the log kept saying that a change `wrote more than 67108864 bytes`.

### What else was tried
All of this ran against the built program on loopback, and showed nothing wrong.
- Faults injected into its system calls for 150 seconds: failing syncs, writes that fail with ENOSPC, EIO or EROFS, and syncs that take 25 seconds. Each time it recovered at once, and the vetoes that it had heard outlasted a kill. It also starts on a failing disk, with every zone closed.
- The largest park in 256 MB with no renaming, through failing syncs, a full disk, hanging syncs and a kill. It peaked at 162 MB. It also survived failing writes with 100 devices renamed, and after every controller had named all 500 zones.
- Data that was saved by the build of 0e637db, from before there were mains. Its epochs and vetoes were kept.
- Numbers with signs, leading zeros or other digits, Unicode spaces, and names such as `open`, `control` and `1`. Park files with a byte order mark, fractions, a repeated key that's escaped, or two documents.
- SIGTERM and SIGINT during a flood of junk or of full-sized datagrams, and a log pipe that's never read, or is closed.

There was still no second machine, so `not-local` and forged addresses weren't tried. Nor was a container's memory limit, in place of `STET_MEMORY`.

### One more gap for the owner
10. **After a sync hangs, a dead controller can look live.** With the lawn running and the meadow waiting, north sent one last heartbeat during a hang. When that ended, 22 seconds later, the status gave `north=live` and `main east 60 100 lawn=open meadow=closed:waiting`. The lease had run out, so no water would run, but the meadow is kept waiting and staff are misled for ten seconds. NOTES.md says only that controllers go quiet and lose their places.
