// Two devices say the same things to the real main. Wind's heartbeats may have bad words, or too
// many, and leak then sends just their vetoes. The server has to hold the same for both.
import server/scenarios { wait }
import ./testing/scene { Stop, restart_after, send, send_bytes, with_server }

type Zone = lawn | roses | pond  // The park has no pond.
type Said = veto | clear

table Typo    | text: Str {
  capital     | "Lawn=veto"
  no_zone     | "=veto"
  no_value    | "lawn"
  two_values  | "lawn=veto=veto"
  wrong_value | "lawn=closed"
  no_space    | "lawn=veto,roses=veto"
  long_name   | "abcdefghijklmnopqrstuvwxyz0123456=veto"
}

type Junk = List<u8> where it.size <= 100
type Word = good(Zone, Said) | typo(Typo) | junk(Junk) | too_many(Said)

fn Word.bytes(self) -> List<u8> {
  match self {
    :good(zone, said) => concat([zone.name, "=", said.name])
    :typo(typo) => copy typo.text.bytes
    :junk(junk) => {
      word = junk.filter(byte => not byte.is_space())
      may_be_fine = word.is_empty() or word.ends_with("=veto") or word.ends_with("=clear")
      if may_be_fine { word + ['?'] } else { word }
    }
    :too_many(said) => List.filled_by(501, i => "pond-{i}={said.name}").join(" ").into_bytes()
  }
}

// What leak sends in this word's place, if the heartbeat is malformed.
fn Word.veto(self) -> Word? {
  match self {
    :good(_, :veto) => self
    :too_many(:veto) => :good(:pond, :veto)
    else => none
  }
}

type Small = Int where 0 <= it <= 2
type Words = List<Word> where it.size <= 8  // These always fit in a datagram.
data Packet { epoch: Small, number: Small, words: Words }

fn Packet.send_as(self, device: Str) -> Text {
  var datagram = "safety {device} {@epoch} {@number}".into_bytes()
  for word in @words { datagram += [' '] + word.bytes() }
  send_bytes(device, datagram)
}

fn Packet.send_from_both(self) {
  reply = @send_as("wind")
  if @words.all(word => word is :good(_, _)) {
    expect reply == @send_as("leak").replace("leak", "wind")
    return
  }

  expect reply == "error malformed"
  vetoes = @words.filter_map(word => word.veto())
  if not vetoes.is_empty() { _ = Packet { ..self, words: vetoes }.send_as("leak") }
}

fn expect_the_same_for_both() {
  for zone in ["lawn", "roses"] {
    vetoes = send("status vetoes {zone}")
    expect vetoes.contains("wind") == vetoes.contains("leak")
  }

  senders = send("status senders")
  expect senders.contains("wind=live") == senders.contains("leak=live")

  // A stale reply gives the latest epoch and number.
  expect send("safety wind 0 0") == send("safety leak 0 0").replace("leak", "wind")
}

type Pause = go_quiet | restart(Stop)
data Step { packet: Packet, pause: Pause? }

fn compare(steps: [Step]) {
  with_server(() => {
    words: Words = [:good(:lawn, :clear), :good(:roses, :veto)]
    Packet { epoch: 1, number: 1, words }.send_from_both()
    for step in steps {
      step.packet.send_from_both()
      match step.pause {
        some(:go_quiet) => wait(10s)
        some(:restart(stop)) => restart_after(stop)
        none => {}
      }

      expect_the_same_for_both()
    }
  })
}

// Each request takes 100 ms, so with more steps one device could go quiet just before the other.
type Steps = List<Step> where it.size <= 10

test "a malformed heartbeat counts as its vetoes alone" (steps: Steps) with scenarios {
  compare(steps)
}

test "a veto counts and a clear doesn't, wherever the bad words are" with scenarios {
  // The junk is the start of a three-byte character, which mustn't swallow what follows it.
  bad = each(Word.typo(:capital), :junk([0xE2]), :too_many(:veto), :too_many(:clear))
  var words: List<Word> = [:good(:lawn, :veto), :good(:roses, :clear)]
  words.insert(each(0..=2), bad)
  packet = Packet { epoch: each(0, 2), number: 1, words }
  step = Step { packet, pause: :restart(:power_loss) }
  compare([step, step])  // The devices are live the first time, and quiet the second.
}
