// Compares the mains with a model that keeps each line as a plain list, and looks at it every
// second. It shares no code with line.stet. It asks the park which vetoes count, since model.tests
// checks that.
import addr
import json
import random { Rng }
import ./heartbeat { Name }
import ./layout { Layout }
import ./park { Park }
import ./protocol
import ./status
import ./testing/bench { Bench, start }
import ./testing/samples { layout_of }

const zones: List<Name> = ["lawn", "roses", "meadow", "orchard", "verge", "hedge"]
const controllers: List<Name> = ["north", "south", "middle"]

// ## The model

data ModelMain {
  name: Name,
  capacity: Int,
  turn: Int,
  flows: Map<Name, Int>,
  line: List<Name> = [],
}

// Times are in seconds since the server started.
type Model {
  controller_of: Map<Name, Name>,
  mains: List<ModelMain>,
  second: Int = 0,
  is_saved: Bool = true,
  vetoed: List<Name> = [],
  asked_for: Set<Name> = Set(),
  heard_at: Map<Name, Int> = Map(),
  opened_at: Map<Name, Int> = Map(),
  turn_began: Map<Name, Int> = Map(),
  times_passed: Map<Name, Int> = Map(),
}

fn Model.reason_to_stay_out(self, zone: Name) -> Text? {
  if @vetoed.has(zone) { return "vetoed" }
  heard_at = @heard_at.get(@controller_of[zone]) else return "quiet"
  if @second - heard_at >= 10 { return "quiet" }
  if @asked_for.has(zone) { none } else { "idle" }
}

// `ended` lists the zones whose turns have just ended.
fn Model.form_lines(edit self, ended: [Name] = []) {
  belong = zones.filter(zone => @reason_to_stay_out(zone) is none)
  @turn_began.retain((zone, _) => belong.has(zone) and not ended.has(zone))
  @times_passed.retain((zone, _) => belong.has(zone) and not ended.has(zone))
  for edit main in @mains {
    main.line.retain(zone => belong.has(zone) and not ended.has(zone))
    for zone in belong {
      if main.flows.has(zone) { main.line.push_unique(zone) }
    }
  }
}

fn Model.reserved(self, main: ModelMain) -> List<Name> {
  main.flows.keys().filter(zone => @opened_at.get(zone) is some(time) and @second - time < 10)
}

fn Model.valve(self, zone: Name) -> Text {
  if @reason_to_stay_out(zone) is some(reason) { return "closed:{reason}" }
  if not @is_saved { return "closed:unsaved" }
  main = @mains.first_where(it => it.flows.has(zone)) else return "open"
  if @has_room(main, zone) { "open" } else { "closed:waiting" }
}

fn Model.has_room(self, main: ModelMain, zone: Name) -> Bool {
  place = main.line.find(zone) else panic("it's in line")
  counted = Set.of(main.line[..place + 1] + @reserved(main)).keys()
  @second >= 10 and counted.sum(it => main.flows[it]) <= main.capacity
}

fn Model.zones_of(self, controller: Name) -> List<Name> {
  zones.filter(zone => @controller_of[zone] == controller)
}

fn Model.hear(edit self, controller: Name, asked_for: [Name]) {
  @heard_at[controller] = @second
  var ended = List<Name>()
  for zone in @zones_of(controller) {
    if asked_for.has(zone) { @asked_for.add(zone) } else { @asked_for.swap_remove(zone) }
    main = @mains.first_where(it => it.flows.has(zone)) else continue
    if @turn_began.get(zone) is some(time) and @second - time >= main.turn { ended.push(zone) }
  }

  @form_lines(ended)
}

fn Model.answer(edit self, controller: Name) -> Text {
  var text = ""
  for zone in @zones_of(controller) {
    valve = @valve(zone)
    text.add(" {zone}={valve}")
    if valve == "open" {
      @opened_at[zone] = @second
      if not @turn_began.has(zone) { @turn_began[zone] = @second }
    }
  }

  text
}

fn Model.valves_text(self, listed: [Name]) -> Text {
  listed.map(zone => " {zone}={@valve(zone)}").join("")
}

fn Model.main_text(self, main: ModelMain) -> Text {
  reserved = @reserved(main).sum(zone => main.flows[zone])
  "main {main.name} {reserved} {main.capacity}{@valves_text(main.line)}\n"
}

// Tries the zone in each place from the front, until every turn that has begun still has room, and
// no zone that waits for its turn is passed a fourth time.
fn Model.hurry(edit self, zone: Name) -> Text {
  at = @mains.find_where(main => main.line.has(zone)) else return "error not-in-line\n"
  if @turn_began.has(zone) { return @main_text(@mains[at]) }
  others = @mains[at].line.filter(it => it != zone)
  old_place = @mains[at].line.find(zone) else panic("it's in line")
  for place in 0..=old_place {
    passed = others[place..old_place]
    if passed.any(it => (@times_passed.get(it) else 0) >= 3 and not @turn_began.has(it)) {
      continue
    }

    @mains[at].line = others[..place] + [zone] + others[place..]
    if others.all(it => not @turn_began.has(it) or @has_room(@mains[at], it)) {
      for it in passed { @times_passed.increment(it) }
      return @main_text(@mains[at])
    }
  }

  panic("it cut nobody off where it was")
}

// ## The comparison

// Small flows often fill a main exactly. The last zone is on no main.
fn draw_model(edit rng: Rng) -> Model {
  var mains = List<ModelMain>()
  names: List<Name> = ["east", "west"]
  for name in names {
    mains.push(ModelMain {
      name,
      capacity: 3 + rng.below(4),
      turn: 1 + rng.below(25),
      flows: Map(),
    })
  }

  var on_mains = copy zones[..5]
  rng.shuffle(edit on_mains)
  for zone in on_mains { mains[rng.below(5) / 4].flows[zone] = 1 + rng.below(3) }
  Model { controller_of: Map.of(zones, zone => (zone, controllers[rng.below(3)])), mains }
}

fn Model.park_layout(self) -> Layout {
  mains = @mains.map(it => {
    "\"{it.name}\": \{\"capacity\": {it.capacity}, \"turn_seconds\": {it.turn}, \"flows\": {json.encode(it.flows)}}"
  })

  layout_of(
    "\{\"zones\": {json.encode(@controller_of)}, \"safety_devices\": [\"leak\", \"wind\"], \"mains\": \{{mains.join(", ")}}}"
  )
}

type Comparison {
  model: Model,
  real: Bench,
  now: MonotonicTime = start,
  epoch: Int = 1,
  number: Int = 0,
}

// All the senders share one series of stamps.
fn Comparison.next_stamp(edit self) -> Text {
  @number += 1
  "{@epoch} {@number}"
}

fn Comparison.set_disk(edit self, is_working: Bool) {
  @model.is_saved = is_working
  @real.is_disk_working = is_working
}

// A controller mostly asks for all that it has, so that lines last.
fn Comparison.ask(edit self, edit rng: Rng) {
  controller = @model.controller_of[zones[rng.below(zones.size)]]
  var asked_for = @model.zones_of(controller).filter(_ => rng.below(12) > 0)
  rng.shuffle(edit asked_for)
  stamp = @next_stamp()
  request = "control {controller} {stamp}{asked_for.map(zone => " {zone}=open").join("")}"
  @model.hear(controller, asked_for)
  if rng.below(12) > 0 {
    expect @real.ask(request, @now)
      == "valves {controller} {stamp} 10000{@model.answer(controller)}"
  } else {
    @real.send(request, @now)  // Another is about to overtake it, so it isn't answered.
  }

  // The model isn't told of a stale heartbeat.
  if rng.below(4) == 0 {
    _ = @real.ask("control {controller} {stamp} lawn=open meadow=open verge=open", @now)
  }
}

fn Comparison.report(edit self, edit rng: Rng) {
  device = if rng.below(2) == 0 { "leak" } else { "wind" }
  stamp = if rng.below(4) == 0 { "0 0" } else { @next_stamp() }
  words = zones.map(zone => if rng.below(10) == 0 { " {zone}=veto" } else { " {zone}=clear" })
  request = "safety {device} {stamp}{words.join("")}"
  if rng.below(4) == 0 {
    @real.send_malformed("{request} ?", @now)
  } else {
    _ = @real.ask(request, @now)
  }

  @model.vetoed = zones.filter(zone => @real.park.is_vetoed(zone))
  @model.form_lines()
}

fn Comparison.hurry(edit self, edit rng: Rng) {
  zone = zones[rng.below(zones.size)]
  report = status.hurry(edit @real.park, zone, addr.parse("127.0.0.1"), @now)
  expect protocol.report_text(report) == @model.hurry(zone)
}

fn Comparison.restart(edit self) {
  @real.park = Park(@real.park.layout, @real.park.senders, @now)
  mains = @model.mains.map(main => ModelMain { ..main, line: [] })
  @model = Model { controller_of: @model.controller_of, mains, vetoed: @model.vetoed }
  @set_disk(is_working: true)
}

fn Comparison.take_step(edit self, edit rng: Rng) {
  match rng.below(200) {
    0 => @restart()
    1..=4 => {
      @set_disk(is_working: false)
      @ask(edit rng)
    }
    5..=24 => {
      @set_disk(is_working: true)
      @real.save()
    }
    25..=29 => @epoch += 1
    30..=41 => @report(edit rng)
    42..=119 => @ask(edit rng)
    else => {
      @now += 1s
      @model.second += 1
      @model.form_lines()
    }
  }
}

fn Comparison.status(self, query: status.Query) -> Text {
  protocol.report_text(status.report(@real.park, query, addr.parse("127.0.0.1"), @now))
}

fn Comparison.check(self) {
  expect @status(:zones) == "zones{@model.valves_text(zones)}\n"
  for main in @model.mains { expect @status(:main(main.name)) == @model.main_text(main) }
}

// Turns and reservations take many steps to play out, so each run is a long one.
test "the mains agree with the model, whatever arrives" (seed: u64) {
  var rng = random.new(seed)
  model = draw_model(edit rng)
  var both = Comparison { real: Bench(model.park_layout()), model }
  hurries_in_ten = rng.below(4)
  for _ in 0..400 {
    both.take_step(edit rng)
    both.check()
    if rng.below(10) < hurries_in_ten {
      both.hurry(edit rng)
      both.check()
    }
  }
}
