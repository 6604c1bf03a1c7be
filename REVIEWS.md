# Reviews

## 2027-01-06, of a3bad97
**No bug found.** Some gaps could hurt a user, and they're listed below for the owner.

### What was tried
All of this ran against the built program on loopback, except where it says otherwise.
- The ticket's cases 1 to 6, and README.md's examples. There was no second machine, so case 7 was only seen in src/status.tests, which passes.
- A new model of README.md's mains and hurrying, in real time, on 60 mains with vetoes, repeats, quiet controllers and kills. All 96,000 replies agreed, including 11,500 hurries of a waiting zone.
- Odd requests: empty, full-sized, not text, two in one datagram, numbers at and past their limits, the wrong role, and IPv6. Park files that are cut short, or have a repeated or mistyped key or a bad number. A second server on the same port.
- The largest park at its real rate for 150 seconds, with writes failing for 30 of them. It kept up and recovered, and used the memory that README.md says.
- 25 kills while busy, which lost no `noted` veto, clear or epoch. All of 250,000 vetoes were logged.
- The data folder reached through a link, missing or emptied, and its journal cut short, changed or removed. With `DATA_THERE=1`, the server either had all its data or refused to start. Removing or replacing the data while it runs closes every zone, but see gap 6.

### Gaps for the owner to decide
Each was seen, and the worst come first. The park is the ticket's, with a second device, `wind`. README.md or NOTES.md allows or names them all, except where it says otherwise.

1. **One packet can close a zone for good.** After `safety leak 18446744073709551615 18446744073709551615 orchard=veto`, nothing can lift the veto, not even a restart with `leak` out of the park file. The same stamp in a `control north` heartbeat makes all of north's later ones `stale`, which NOTES.md doesn't mention. Senders don't sign in, so a stranger or a faulty device can do either. The ways out are a new name for the zone or the controller, or losing all the data. Should an operator be able to reset a sender?
2. **A veto that wasn't saved is lost in a restart.** With writes failing, `safety leak 1 1 orchard=veto` gets `unsaved`. The server then stops with 1, and once it's started again, `control south 1 2 orchard=open` gets `orchard=open`. If the device has died meanwhile, the veto never comes back, and the log doesn't name it.
3. **A dead device's late clear overrules its replacement's veto.** Send `safety leak 5 1 orchard=clear`. For ten seconds, a replacement's `safety leak 1 1 orchard=veto` is ignored. After that its veto counts, but if the old device's delayed `safety leak 5 2 orchard=clear` then arrives, it lifts the veto, and the replacement is ignored again while the orchard is answered `open`. That clear is fresh by README.md's rule, though NOTES.md's rule 2 reads as if no late packet could do this.
4. **Hurrying one zone over and over keeps another dry.** With four-second turns, `hurry lawn` after each of north's heartbeats kept the meadow waiting for all of the 40 seconds tried. This is an open question in NOTES.md.
5. **A hurried zone may not reach the front, as the ticket says it does.** With the lawn running, `hurry meadow` gets `main east 60 100 lawn=open meadow=closed:waiting`. So staff may wait out a whole turn, which can be a day. This is the other open question.
6. **A veto can be `noted` just after the data folder is swapped.** While the server runs, rename the folder and put a copy in its place. If it saved something just before, the next `safety leak 1 1 orchard=veto` still gets `noted`, and only later ones get `unsaved`. A restart on the copy, even with `DATA_THERE=1`, answers `orchard=open`. README.md only supposed that the folder isn't lost.
7. **If the largest park's devices all send at once, many heartbeats are dropped unlogged.** 500 devices each named 500 zones, every two seconds. Spread over 200 ms, all were answered, and over 30 ms, 52% to 95% were. Sent within 2 ms and always in the same order, over 100 devices were never heard, and the last one's veto left its zone `open` for all of the 30 seconds tried. That's faster than a park's network is likely to be, and the spec lets packets be lost. But README.md doesn't tell senders to stagger their heartbeats.
8. **A veto that can't be read stops nothing.** `safety wind 1 x orchard=veto` gets `error malformed`, as does `safety wind 1 1 orchard=veto` with a NUL byte at its end. `safety wind 1 1 orchrad=veto` gets `noted wind 1 1 orchrad=unknown`. The orchard stays `open`, and only the device is told.
9. **A new main can be overdrawn for ten seconds.** Open the lawn and the meadow with no main, and restart with the ticket's park. Their leases still allow 130 liters a minute, while `status main east` gives `main east 0 100`.

NOTES.md also says that a forged source address can hurry a zone. That wasn't tried, since it needs another machine.
