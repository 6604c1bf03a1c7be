// The promises about a main, proved of the server across any heartbeats, hurries, saves and
// restarts. water.stet shows that a valve only runs within ten seconds of an `open` for its zone,
// and this shows that a main can carry all such zones at once.
import /src/heartbeat { Heartbeat, Name }
import /src/layout { Layout, Main, ZoneFlow }
import /src/line { sum_le_each, turns_after_waiting }
import /src/park { Answer }
import /src/saved { State }
import ./server { SaveOutcome, Server }

pub type Supply {
  now: MonotonicTime,
  server: Server,

  // When the server last started with another park file.
  changed_at: MonotonicTime? = none,
}
  // **The zones that may be watering on a main never draw more than its capacity,** except in the
  // first ten seconds of a new park file.
  claim every _, main in @server.park.layout.mains {
    every time: MonotonicTime {
      if time >= @now and @is_settled(time) { draw(@server, main, time) <= main.capacity }
    }
  }

  // **Once a zone's turn has begun, its main has room for it as long as it keeps its place.**
  claim every line in @server.park.lines { line.has_room_for_turns(@now) }

  // A line knows of every `open` since it started.
  claim every _, time in @server.opened_at { time <= @now }
  claim every line in @server.park.lines {
    every member in line.members {
      if @server.opened_at.get(member.zone) is some(time) {
        time <= line.started_at or member.opened_at == time
      }
    }
  }

spec fn Supply.is_settled(self, time: MonotonicTime) -> Bool {
  if @changed_at is some(change) { time - change >= 10s } else { true }
}

spec fn draw(server: Server, main: Main, time: MonotonicTime) -> Int {
  main.flows.entry_list().sum(entry => flow(server, entry, time))
}

spec fn flow(server: Server, entry: MapEntry<Name, ZoneFlow>, time: MonotonicTime) -> Int {
  if server.has_opened(entry.key, time) { entry.value } else { 0 }
}

pub fn Supply.new(take park_layout: Layout, now: MonotonicTime) -> Supply {
  Supply { now, server: Server(park_layout, State(), now) }
}

// ## What can happen

pub fn Supply.wait_until(edit self, time: MonotonicTime) {
  later = max(@now, time)
  prove every line in @server.park.lines { line.has_room_for_turns(later) } by {
    turns_after_waiting(line, @now, later)
  }

  @now = later
}

pub fn Supply.hear(edit self, heartbeat: Heartbeat) -> Bool { @server.hear(heartbeat, @now) }

pub fn Supply.hurry(edit self, zone: Name) { @server.hurry(zone, @now) }

pub fn Supply.save(edit self, outcome: SaveOutcome) { @server.save(outcome) }

pub fn Supply.answer(edit self, heartbeat: Heartbeat, was_fresh: Bool) -> Answer {
  spec before = @server
  answer = @server.answer(heartbeat, was_fresh, @now)
  prove every line in @server.park.lines {
    every time: MonotonicTime {
      if time >= @now {
        draw(@server, line.main, time) <= max(draw(before, line.main, time), line.main.capacity)
      }
    }
  } by {
    entries = line.main.flows.entry_list()
    if time >= @now {
      if any member in line.members { answer.opens(member.zone) } {
        sum_le_each(entries, line.members, it => flow(@server, it, time), it => it.reserved(@now))
      } else {
        sum_le(entries, it => flow(@server, it, time), it => flow(before, it, time))
      }
    }
  }

  answer
}

pub fn Supply.restart(edit self) { @server.restart(@server.park.layout, @now) }

pub fn Supply.restart_with(edit self, take park_layout: Layout) {
  @server.restart(park_layout, @now)
  @changed_at = @now
}
