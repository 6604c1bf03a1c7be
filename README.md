# Park irrigation veto network
A UDP server that decides which of a park's irrigation valves may run. SPEC.md describes it.
