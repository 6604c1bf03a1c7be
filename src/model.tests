// Compares the park with a model that's written from the spec, and shares no code with it. The
// model forgets nothing, and works each answer out from every packet that has ever arrived.
import ./heartbeat { Name }
import ./layout { Layout }
import ./park { Park }
import ./protocol
import ./sender { Sender }

// With so few values, packets are often repeated, late or from a superseded epoch.
type Small = Int where 0 <= it <= 2
type Word = yes | no | nothing

table Who | verb: Str | yes: Str | no: Str {
  north   | "control" | "open"   | "closed"
  south   | "control" | "open"   | "closed"
  leak    | "safety"  | "clear"  | "veto"
  wind    | "safety"  | "clear"  | "veto"
}

table Zone | controller: Who {
  lawn     | :north
  meadow   | :south
}

data Packet { who: Who, epoch: Small, number: Small, lawn: Word, meadow: Word }
type Step = deliver(Packet) | wait_five_seconds | restart

fn Packet.word(self, zone: Zone) -> Word {
  if zone is :lawn { @lawn } else { @meadow }
}

fn Packet.supersedes(self, other: Packet) -> Bool {
  @who == other.who and (@epoch > other.epoch or (@epoch == other.epoch and @number > other.number))
}

fn Packet.text(self) -> Text {
  var text = "{@who.verb} {@who.name} {@epoch} {@number}"
  for zone in Zone.all {
    if @word(zone) is :yes { text.add(" {zone.name}={@who.yes}") }
    if @word(zone) is :no { text.add(" {zone.name}={@who.no}") }
  }

  text
}

// ## The model

data Arrival { packet: Packet, was_newest: Bool, second: Int, restarts: Int }
type Model { arrivals: List<Arrival> = [], second: Int = 0, restarts: Int = 0 }

fn Model.deliver(edit self, packet: Packet) {
  was_newest = @arrivals.all(it => it.packet.who != packet.who or packet.supersedes(it.packet))
  @arrivals.push(Arrival { packet, was_newest, second: @second, restarts: @restarts })
}

fn Model.is_lifted(self, veto: Packet, zone: Zone) -> Bool {
  @arrivals.any(it => it.was_newest and it.packet.supersedes(veto) and it.packet.word(zone) is :yes)
}

fn Model.is_open(self, zone: Zone) -> Bool {
  for arrival in @arrivals {
    is_veto = arrival.packet.who.no == "veto" and arrival.packet.word(zone) is :no
    if is_veto and not @is_lifted(arrival.packet, zone) { return false }
  }

  last =
    @arrivals.last_where(it => it.was_newest and it.packet.who == zone.controller) else return false
  last.packet.word(zone) is :yes and last.restarts == @restarts and @second - last.second < 10
}

// ## The comparison

fn start_park(disk: Map<Name, Sender>) -> Park {
  zones = Map<Name, Name>.of_pairs([("lawn", "north"), ("meadow", "south")])
  Park(Layout { zones, safety_devices: Set<Name>.of(["leak", "wind"]) }, disk)
}

fn compare(steps: [Step]) {
  var model = Model {}, disk = Map<Name, Sender>(), now = Clock.monotonic()
  var real = start_park(disk)
  for step in steps {
    match step {
      :deliver(packet) => {
        model.deliver(packet)
        some(:heartbeat(heard)) = protocol.parse(packet.text()) else panic("it's a heartbeat")
        was_fresh = real.hear(heard, now)
        for name, changed in real.unsaved_senders() { disk[name] = changed }
        real.mark_saved()

        reply = protocol.answer_text(heard, real.answer(heard, was_fresh, now))
        is_newest = model.arrivals.last()?.was_newest == true
        expect reply.starts_with("stale") == not is_newest
        for zone in Zone.all {
          should_open = is_newest and packet.who == zone.controller and model.is_open(zone)
          expect reply.contains("{zone.name}=open") == should_open
        }
      }
      :wait_five_seconds => {
        model.second += 5
        now += 5s
      }
      :restart => {
        model.restarts += 1
        real = start_park(disk)
      }
    }

    for zone in Zone.all {
      name = Name.of(zone.name) else panic("it's a name")
      expect (real.valve(name, now) is :open) == model.is_open(zone)
    }
  }
}

test "the park agrees with the model, whatever arrives" (steps: List<Step>) { compare(steps) }

// Random steps seldom leave a zone open, so this asks for water before and after every ordering.
test "the park agrees with the model on every three packets from one sender" {
  who = each(Who.north, Who.leak)
  var packets = List<Step>()
  for (epoch, number) in [(1, 1), (1, 2), (2, 0)] {
    for lawn in Word.all {
      packets.push(:deliver(Packet { who, epoch, number, lawn, meadow: :nothing }))
    }
  }

  ask = Packet { who: :north, epoch: 0, number: 0, lawn: :yes, meadow: :nothing }
  ask_again = Packet { ..ask, number: 1 }
  pause = each(Step.wait_five_seconds, Step.restart)
  for first in packets {
    for second in packets {
      for third in packets {
        compare([:deliver(ask), first, second, pause, :deliver(ask_again), third, pause])
      }
    }
  }
}
