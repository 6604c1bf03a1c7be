// The protocol's time limits. Claims spell out their ten seconds, so a change here can't slip by.

// A sender is quiet once this long has passed since its last fresh heartbeat. A quiet controller's
// zones close, and lose their places in line.
pub const quiet_time = 10s

// How long a controller may run a valve on one `open`. Each `valves` reply gives this.
pub const lease_time = 10s

// A zone's flow counts against its main for as long as its valve may be running.
pub const reservation_time = lease_time

// After a start, the mains wait for the leases that the server has forgotten to run out.
pub const startup_wait = lease_time
