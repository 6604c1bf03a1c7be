# Notes

## Open questions about the spec
- **Can the network be trusted?** The spec has packets that are late, repeated or lost, but none that are forged. So senders don't sign in, and anyone who can reach the port can speak in a sender's name, which includes lifting its veto. The port has to be on a private network.
- **Does restarting lift a device's vetoes?** Taken as no, since a device that has just started may not have measured anything yet. It has to lift each veto by name.
- **Does a quiet safety device that has no veto stop the water?** Taken as no. The spec only says that a veto stands. The status shows that the device is quiet.
- **Can a zone have several controllers?** Taken as no, from "its controller". Another controller's request for it counts for nothing.

## Rules that must always hold
1. A zone under a veto gets no water, however many requests say open.
2. A veto stands until its own sender lifts it in a newer message. Silence doesn't lift it, and nor does another sender, a late packet or a restart.
3. A late or repeated request never turns the water on, or keeps it on for longer, even after the server restarts.
4. A zone closes when its controller goes quiet.
5. When nothing stands in the way, a zone whose controller asks for water gets it.

## Other rules
- If one heartbeat says both things about a zone, `closed` or `veto` wins.
