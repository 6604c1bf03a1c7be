// Compares the park with a model that's written from the spec, and shares no code with it. The
// model forgets nothing, and works each answer out from every packet that has ever arrived.
import ./heartbeat { Name }
import ./layout { Layout }
import ./park { Park }
import ./testing/bench { Bench, start }
import ./testing/samples { name_of }

// With so few values, packets are often repeated, late or from a superseded epoch.
type Small = Int where 0 <= it <= 2
type Word = yes | no | nothing

table Role   | verb: Str | yes: Str | no: Str {
  controller | "control" | "open"   | "closed"
  device     | "safety"  | "clear"  | "veto"
}

table Who | usual_role: Role | other_role: Role {
  north   | :controller      | :device
  south   | :controller      | :device
  leak    | :device          | :controller
  wind    | :device          | :controller
}

type Zone = lawn | meadow

// The park files that the server can be restarted with, by each zone's controller and the devices.
table ParkFile  | lawn: Who? | meadow: Who? | devices: List<Who> {
  usual         | :north     | :south       | [:leak, :wind]
  zones_swapped | :south     | :north       | [:leak, :wind]
  without_north | :south     | :south       | [:leak, :wind]
  without_lawn  | none       | :south       | [:leak, :wind]
  without_leak  | :north     | :south       | [:wind]
  roles_swapped | :leak      | :south       | [:north, :wind]
}

fn ParkFile.controller(self, zone: Zone) -> Who? {
  if zone is :lawn { @lawn } else { @meadow }
}

fn ParkFile.lists(self, who: Who, role: Role) -> Bool {
  if role is :device { @devices.has(who) } else { @lawn == who or @meadow == who }
}

data Packet { who: Who, epoch: Small, number: Small, lawn: Word, meadow: Word }

type Step =
  | deliver(Packet)
  | deliver_in_other_role(Packet)
  | deliver_with_bad_word(Packet)
  | wait_five_seconds
  | restart
  | restart_with(ParkFile)

fn Packet.word(self, zone: Zone) -> Word {
  if zone is :lawn { @lawn } else { @meadow }
}

fn Packet.supersedes(self, other: Packet) -> Bool {
  @who == other.who and (@epoch > other.epoch or (@epoch == other.epoch and @number > other.number))
}

fn Packet.text(self, role: Role) -> Text {
  var text = "{role.verb} {@who.name} {@epoch} {@number}"
  for zone in Zone.all {
    if @word(zone) is :yes { text.add(" {zone.name}={role.yes}") }
    if @word(zone) is :no { text.add(" {zone.name}={role.no}") }
  }

  text
}

// ## The model

data Arrival {
  packet: Packet,
  role: Role,
  was_newest: Bool,
  was_quiet: Bool,
  second: Int,
  restarts: Int,
  file: ParkFile,
}

type Model {
  arrivals: List<Arrival> = [],
  second: Int = 0,
  restarts: Int = 0,
  file: ParkFile = :usual,
  restart_files: List<ParkFile> = [],  // The one that each restart read.
}

fn Model.is_quiet(self, who: Who) -> Bool {
  not @arrivals.any(it => {
    it.packet.who == who and it.was_newest and it.restarts == @restarts and @second - it.second < 10
  })
}

// Returns the first word of the reply.
fn Model.deliver(edit self, packet: Packet, role: Role) -> Text {
  if not @file.lists(packet.who, role) { return "unknown" }
  was_newest = @arrivals.all(it => it.packet.who != packet.who or packet.supersedes(it.packet))
  @arrivals.push(Arrival {
    packet,
    role,
    was_newest,
    was_quiet: @is_quiet(packet.who),
    second: @second,
    restarts: @restarts,
    file: @file,
  })

  if not was_newest { "stale" } else if role is :device { "noted" } else { "valves" }
}

fn Model.deliver_with_bad_word(edit self, packet: Packet, role: Role) {
  if role is :controller or not Zone.all.any(zone => packet.word(zone) is :no) { return }
  var vetoes = packet
  if vetoes.lawn is :yes { vetoes.lawn = :nothing }
  if vetoes.meadow is :yes { vetoes.meadow = :nothing }
  _ = @deliver(vetoes, role)
}

// A device's word only counts for a zone that was in the park file when it arrived.
fn Arrival.verdict(self, zone: Zone) -> Word {
  if @role is :device and @file.controller(zone) is not none {
    @packet.word(zone)
  } else {
    :nothing
  }
}

// Whether a restart between the two arrivals found the device or the zone out of the park file.
fn Model.left_between(self, earlier: Arrival, later: Arrival, zone: Zone) -> Bool {
  earlier.restarts < later.restarts
    and @restart_files[earlier.restarts..later.restarts].any(
      file => file.controller(zone) is none or not file.lists(later.packet.who, :device)
    )
}

// A veto gives way to a newer clear that was fresh. If its device was quiet, the clear has to have
// come after it. An earlier clear doesn't outlast its device's or its zone's place in the park
// file.
fn Model.is_lifted(self, index: Int, zone: Zone) -> Bool {
  veto = @arrivals[index]
  first = if veto.was_quiet { index } else { 0 }
  @arrivals[first..].any(it => {
    it.was_newest
      and it.packet.supersedes(veto.packet)
      and it.verdict(zone) is :yes
      and not @left_between(it, veto, zone)
  })
}

fn Model.vetoes(self, who: Who, zone: Zone) -> Bool {
  for index, it in @arrivals {
    if it.packet.who == who and it.verdict(zone) is :no and not @is_lifted(index, zone) {
      return true
    }
  }

  false
}

fn Model.is_open(self, zone: Zone) -> Bool {
  if Who.all.any(who => @vetoes(who, zone)) { return false }
  controller = @file.controller(zone) else return false
  last = @arrivals.last_where(it => it.was_newest and it.packet.who == controller) else return false
  last.packet.word(zone) is :yes and last.restarts == @restarts and @second - last.second < 10
}

// ## The comparison

fn ParkFile.park_layout(self) -> Layout {
  var zones = Map<Name, Name>()
  for zone in Zone.all {
    if @controller(zone) is some(who) { zones[name_of(zone.name)] = name_of(who.name) }
  }

  Layout { zones, safety_devices: Set<Name>.of(@devices.map(who => name_of(who.name))) }
}

type Comparison { model: Model = Model {}, real: Bench, now: MonotonicTime = start }

fn Comparison.deliver(edit self, packet: Packet, role: Role) {
  kind = @model.deliver(packet, role)
  reply = @real.ask(packet.text(role), @now)
  expect reply.starts_with("{kind} ")
  for zone in Zone.all {
    controller = @model.file.controller(zone)
    should_open = kind == "valves" and controller == packet.who and @model.is_open(zone)
    expect reply.contains("{zone.name}=open") == should_open
    should_veto = kind == "noted" and controller is not none and @model.vetoes(packet.who, zone)
    expect reply.contains("{zone.name}=veto") == should_veto
  }
}

fn Comparison.deliver_with_bad_word(edit self, packet: Packet) {
  role = packet.who.usual_role
  @model.deliver_with_bad_word(packet, role)
  @real.send_malformed("{packet.text(role)} ?", @now)
}

fn Comparison.restart(edit self, file: ParkFile) {
  @model.restarts += 1
  @model.file = file
  @model.restart_files.push(file)
  @real.park = Park(file.park_layout(), @real.disk, @now)
  @real.save()
}

fn compare(steps: [Step]) {
  var both = Comparison { real: Bench(ParkFile.usual.park_layout()) }
  for step in steps {
    match step {
      :deliver(packet) => both.deliver(packet, packet.who.usual_role)
      :deliver_in_other_role(packet) => both.deliver(packet, packet.who.other_role)
      :deliver_with_bad_word(packet) => both.deliver_with_bad_word(packet)
      :wait_five_seconds => {
        both.model.second += 5
        both.now += 5s
      }
      :restart => both.restart(both.model.file)
      :restart_with(file) => both.restart(file)
    }

    for zone in Zone.all {
      name = name_of(zone.name)
      expect (both.real.park.valve(name, both.now) is :open) == both.model.is_open(zone)
      expect both.real.park.is_vetoed(name) == Who.all.any(who => both.model.vetoes(who, zone))
    }
  }
}

test "the park agrees with the model, whatever arrives" (steps: List<Step>) { compare(steps) }

// Random steps seldom leave a zone open, so this asks for water before and after every ordering.
test "the park agrees with the model on every three packets from one sender" {
  who = each(Who.north, Who.leak)
  var packets = List<Step>()
  for (epoch, number) in [(1, 1), (1, 2), (2, 0)] {
    for lawn in Word.all {
      packets.push(:deliver(Packet { who, epoch, number, lawn, meadow: :nothing }))
    }
  }

  ask = Packet { who: :north, epoch: 0, number: 0, lawn: :yes, meadow: :nothing }
  ask_again = Packet { ..ask, number: 1 }
  pause = each(Step.wait_five_seconds, Step.restart)
  for first in packets {
    for second in packets {
      for third in packets {
        compare([:deliver(ask), first, second, pause, :deliver(ask_again), third, pause])
      }
    }
  }
}

// One packet arrives before the park file changes, one while it's changed, and one after it's put
// back. Each time, every sender then asks for the lawn, as if it were the controller.
test "the park agrees with the model when the park file changes, and changes back" {
  who = each(Who.north, Who.leak)
  file = each(ParkFile.all)
  var packets = List<Packet>()
  for (epoch, number) in [(1, 1), (1, 2), (2, 0)] {
    for lawn in Word.all {
      packets.push(Packet { who, epoch, number, lawn, meadow: :nothing })
    }
  }

  for first in packets {
    for second in packets {
      for third in packets {
        compare(
          asks_for_lawn(0)
            + [:deliver(first), :restart_with(file)]
            + [:deliver(second), :deliver_in_other_role(second)]
            + asks_for_lawn(1)
            + [:restart_with(:usual), :deliver(third)]
            + asks_for_lawn(2)
        )
      }
    }
  }
}

// Random steps seldom make a device live again before its late veto.
test "the park agrees with the model on which clears outlast a change to the park file" {
  clear = Packet { who: :leak, epoch: 1, number: 1, lawn: :yes, meadow: :yes }
  compare([
    :deliver(clear),
    :restart_with(each(ParkFile.all)),
    :restart_with(:usual),
    :deliver(Packet { ..clear, number: 2, lawn: :nothing, meadow: :nothing }),
    :deliver(Packet { ..clear, number: 0, lawn: :no, meadow: :no }),
  ])
}

fn asks_for_lawn(number: Small) -> List<Step> {
  ask = Packet { who: :north, epoch: 0, number, lawn: :yes, meadow: :nothing }
  [
    :deliver(ask),
    :deliver(Packet { ..ask, who: :south }),
    :deliver_in_other_role(Packet { ..ask, who: :leak }),
  ]
}
