// A slow, plain model of a trial. It works by name, one second at a time, and shares no code with
// the library.
import ./faults { Fault, Trouble }
import ./site { Battery, Name, Site }
import ./timeline { Interruption }

// Which coolers are full depends on where the heat is sent, and the model doesn't choose a way. So
// `faults` leaves out overloaded coolers, and `working_coolers` is there to judge those by.
pub data Outage { second: Int, is_cooling: Bool, faults: List<Fault>, working_coolers: Set<Text> }

data Lack { is_cooling: Bool, faults: List<Fault> }

type Model {
  site: read Site,
  failed: Text?,
  inputs: Map<Text, List<Name>> = Map(),
  ratings: Map<Text, Int> = Map(),
  energy: Map<Text, Int> = Map(),
  delays: Map<Text, Int> = Map(),   // the seconds that each generator still needs to start
  banks: List<List<Battery>> = [],  // in the order that they recharge
  dark: Set<Text> = Set(),
  called: Set<Text> = Set(),
  powered: Set<Text> = Set(),  // coolers
  carrying: Map<Text, Int> = Map(),
  shares: Map<(Text, Text), Int> = Map(),    // of the latest load, by sharing switch and input
  cooled: Map<Text, Int> = Map(),            // the watts of cooling that each powered rack has
  stopped_by: Map<Text, Set<Text>> = Map(),  // what was full when each load was refused a share
}

// Each rack's first outage, by name. With `strides`, a minute in which nothing is about to happen
// is worked out from its first second, which makes a week quick enough to test.
pub fn first_outages(
  site: Site,
  failed: Text?,
  blackouts: Bool,
  strides: Bool = false,
) -> Map<Text, Outage> {
  var model = Model.new(site), outages = Map<Text, Outage>()
  model.call_generators()
  for generator in site.generators {
    if model.called.has(generator.name) { model.delays[generator.name] = 0 }
  }

  model.failed = failed
  for minute in 0..site.schedule.minutes {
    model.dark = if blackouts { dark_at(site, minute) } else { Set() }
    for second in minute * 60..(minute + 1) * 60 {
      energy = copy model.energy
      delays = copy model.delays
      for rack, lack in model.pass_one_second(outages) {
        outages[rack] = Outage {
          second,
          is_cooling: lack.is_cooling,
          faults: lack.faults,
          working_coolers: model.powered,
        }
      }

      if strides and model.delays == delays and model.repeat(energy, 59 - second % 60) { break }
    }
  }

  outages
}

// The first of `full` on each way that heat can take from `coolers`, or none if a way has none.
pub fn first_on_each_way(
  site: Site,
  working_coolers: Set<Text>,
  coolers: [Name],
  full: Set<Text>,
) -> Set<Text>? {
  var model = Model.new(site), found = Set<Text>(), pending = copy coolers
  model.powered = working_coolers
  while pending.pop() is some(name) {
    if not model.leads_outside(name, []) { continue }
    if full.has(name) {
      found.add(name)
    } else {
      if model.inputs[name].is_empty() { return none }
      pending.extend(model.inputs[name])
    }
  }

  found
}

// The watts of cooling that each powered rack has, at a site that runs on the grid alone.
pub fn cooling_given(site: Site, failed: Text?) -> Map<Text, Int> {
  var model = Model.new(site)
  model.failed = failed
  _ = model.serve_loads()
  model.cooled
}

// The watts that each component carries, at a site that runs on the grid alone, and the racks that
// go without.
pub fn power_carried(site: Site, failed: Text?) -> (Map<Text, Int>, List<Text>) {
  var model = Model.new(site)
  model.failed = failed
  unserved = model.serve_loads()
  (model.carrying, unserved.keys())
}

fn dark_at(site: Site, minute: Int) -> Set<Text> {
  var dark = Set<Text>()
  for blackout in site.schedule.blackouts {
    if not blackout.start_minute <= minute < blackout.start_minute + blackout.minutes { continue }
    for feed in site.feeds {
      is_hit = if blackout.feeds is some(names) { names.has(feed.name) } else { feed.from is none }
      if is_hit { dark.add(feed.name) }
    }
  }

  dark
}

fn Model.new(site: Site) -> Model {
  var model = Model { site, failed: none }
  for it in site.feeds {
    model.add(it.name, it.watts, if it.from is some(from) { [from] } else { [] })
  }

  for it in site.switches { model.add(it.name, it.watts, it.from) }
  for it in site.coolers { model.add(it.name, it.removes_watts, it.cooled_by) }
  for it in site.batteries {
    model.add(it.name, it.watts, [it.from])
    model.energy[it.name] = it.watt_hours * 3600
    model.banks.push_unique(bank_with(site, it))
  }

  for it in site.generators {
    model.add(it.name, it.watts, [])
    model.delays[it.name] = it.start_seconds
    if it.fuel_watt_hours is some(fuel) { model.energy[it.name] = fuel * 3600 }
  }

  model
}

// The names of all that draws straight from a component.
fn users_of(site: Site, name: Name) -> List<Name> {
  site.feeds.filter(it => it.from == name).map(it => it.name)
    + site.switches.filter(it => it.from.has(name)).map(it => it.name)
    + site.batteries.filter(it => it.from == name).map(it => it.name)
    + site.coolers.filter(it => it.from.has(name)).map(it => it.name)
    + site.racks.filter(it => it.from.has(name)).map(it => it.name)
}

// The battery's bank as its switch lists them, or else just the battery.
fn bank_with(site: Site, battery: Battery) -> List<Battery> {
  users = users_of(site, battery.name)
  switch = site.switches.first_where(it => it.share and users == [it.name]) else return [battery]
  switch.from.flat_map(name => site.batteries.filter(it => {
    it.name == name and it.from == battery.from and users_of(site, name) == users
  }))
}

fn Model.add(edit self, name: Str, watts: Int, inputs: [Name]) {
  @ratings[name] = watts
  @inputs[name] = inputs
}

fn Model.is_out(self, name: Str) -> Bool { @failed == name or @dark.has(name) }

fn Model.has_grid(self, name: Str) -> Bool {
  if @is_out(name) or @delays.has(name) { return false }
  @inputs[name].is_empty() or @inputs[name].any(input => @has_grid(input))
}

fn Model.is_wired_to_grid(self, name: Str) -> Bool {
  @site.feeds.any(it => it.name == name and it.from is none)
    or @inputs[name].any(input => @is_wired_to_grid(input))
}

fn Model.has_generator(self, name: Str) -> Bool {
  if @is_out(name) { return false }
  if @delays.has(name) { return @energy.get(name) != 0 }
  @inputs[name].any(input => @has_generator(input))
}

fn Model.is_transfer(self, name: Str) -> Bool {
  @site.switches.any(it => it.name == name and not it.parallel)
}

fn Model.is_sharing(self, name: Str) -> Bool {
  @site.switches.any(it => it.name == name and it.share)
}

fn Model.call_generators(edit self) {
  @called = Set()
  var pending = @site.racks.flat_map(rack => rack.from)
  for cooler in @site.coolers {
    if not @is_out(cooler.name) { pending.extend(cooler.from) }
  }

  while pending.pop() is some(name) {
    if @is_out(name) { continue }
    @called.add(name)
    for at, input in @inputs[name] {
      is_spare = @inputs[name][..at].any(ahead => @has_grid(ahead))
        and not (@is_sharing(name) and @is_wired_to_grid(input))
      is_waiting = @is_transfer(name)
        and not @is_wired_to_grid(input)
        and @inputs[name][..at].any(ahead => @has_generator(ahead))
      if not is_spare and not is_waiting { pending.push(input) }
    }
  }
}

fn Model.is_live(self, name: Str) -> Bool {
  if @is_out(name) { return false }
  if @site.coolers.any(it => it.name == name) and not @powered.has(name) { return false }
  if @delays.has(name) {
    return @called.has(name) and @delays[name] == 0 and @energy.get(name) != 0
  }

  if @energy.has(name) and @energy[name] > 0 { return true }
  @inputs[name].is_empty() or @inputs[name].any(input => @is_live(input))
}

fn Model.drawn_from(self, name: Str) -> List<Name> {
  var live = @inputs[name].filter(input => @is_live(input))
  if @is_transfer(name) { live.truncate(1) }
  live
}

// Takes up to `watts` for a load, and returns what it got. Where switches share, that's done a watt
// at a time.
fn Model.draw(edit self, name: Str, watts: Int) -> Int {
  if not @site.switches.any(it => it.share) { return @pull(name, watts) }
  var given = 0
  while given < watts and @pull(name, 1) == 1 { given += 1 }
  given
}

// Takes up to `watts` through a component, and returns what it gave.
fn Model.pull(edit self, name: Str, watts: Int) -> Int {
  var given = min(watts, @ratings[name] - @carrying[name])
  live = @drawn_from(name)
  if given > 0 and @is_sharing(name) {
    given = @pull_from_least_used(name, live)
  } else if not live.is_empty() {
    given = @pull_in_turn(live, given)
  }

  @carrying[name] += given
  given
}

fn Model.pull_from_least_used(edit self, switch: Str, inputs: [Name]) -> Int {
  for input in inputs.sorted_by(it => @shares.get((Text(switch), Text(it))) else 0) {
    if @pull(input, 1) == 1 {
      @shares.increment((Text(switch), Text(input)))
      return 1
    }
  }

  0
}

fn Model.pull_in_turn(edit self, names: [Name], watts: Int) -> Int {
  var given = 0
  for name in names { given += @pull(name, watts - given) }
  given
}

// The first full component on each way that power comes to this one.
fn Model.first_full(self, name: Name) -> List<Text> {
  if @carrying[name] == @ratings[name] { return [name] }
  @drawn_from(name).flat_map(input => @first_full(input))
}

fn Model.plug_in(edit self, load: Str, cords: [Name], watts: Int) -> Bool {
  live = cords.filter(cord => @is_live(cord))
  before = copy @carrying
  @shares = Map()
  for at, cord in live {
    share = watts / live.size + if at < watts % live.size { 1 } else { 0 }
    if @draw(cord, share) < share {
      full = @first_full(cord)
      @stopped_by.get_or_insert(load, Set()).extend(full)
      @carrying = before
      return @plug_in(load, live.filter(other => other != cord), watts)
    }
  }

  not live.is_empty()
}

// Whether heat can get outside through this cooler, without passing any of `closed`.
fn Model.leads_outside(self, name: Str, closed: [Name]) -> Bool {
  if closed.any(it => it == name) or not @powered.has(name) { return false }
  @inputs[name].is_empty() or @inputs[name].any(input => @leads_outside(input, closed))
}

// The most of the racks' `heat` that any way to cool removes. No way is tried. Any set of
// coolers gives a limit: their ratings, plus the heat of the racks that can avoid them all. By the
// max-flow min-cut theorem, some way reaches the lowest of those limits.
fn Model.most_removed(self, heat: Map<Text, Int>) -> Int {
  var sets: List<List<Name>> = [[]]
  for it in @site.coolers { sets.append(sets.map(set => set + [it.name])) }

  limits = sets.map(closed => {
    avoiding = @site.racks.filter(it => it.cooled_by.any(name => @leads_outside(name, closed)))
    closed.sum(name => @ratings[name]) + avoiding.sum(it => heat.get(it.name) else 0)
  })

  limits.min() else panic("there's always the empty set")
}

// Gives a rack all the cooling that it can have while the earlier ones keep theirs, and returns
// whether that's enough.
fn Model.cool(edit self, rack: site.Rack) -> Bool {
  kept = @cooled.values().sum()
  @cooled[rack.name] = rack.watts
  @cooled[rack.name] = @most_removed(@cooled) - kept
  @cooled[rack.name] == rack.watts and rack.cooled_by.any(name => @is_live(name))
}

// What's wrong with a component itself, other than its size.
fn Model.trouble(self, name: Str) -> Trouble? {
  if @failed == name { return :failed }
  if @dark.has(name) { return :blacked_out }
  if @site.coolers.any(it => it.name == name) and not @powered.has(name) { return :unpowered }
  if @delays.has(name) {
    if @energy.get(name) == 0 { return :out_of_fuel }
    return if @called.has(name) and @delays[name] > 0 { :starting } else { none }
  }

  if @energy.has(name) and not @is_live(name) { :empty } else { none }
}

// Adds all that's upstream of `names`. Nothing behind a component that's out could have helped, and
// behind a cooler that has no power, only its cords could.
fn Model.trace(self, names: [Name], edit upstream: List<Text>) {
  for name in names {
    if upstream.has(name) { continue }
    upstream.push(name)
    if @is_out(name) { continue }

    if @site.coolers.first_where(it => it.name == name) is some(it) and not @powered.has(name) {
      @trace(it.from, edit upstream)
    } else {
      @trace(@inputs[name], edit upstream)
    }
  }
}

fn Model.lack(self, rack: site.Rack, is_cooling: Bool) -> Lack {
  var upstream = List<Text>(), full = Set<Text>()
  @trace(if is_cooling { rack.cooled_by } else { rack.from }, edit upstream)
  refused: List<Text> = if is_cooling {
    upstream.filter(name => @trouble(name) == :unpowered)
  } else {
    [rack.name]
  }

  for load, stops in @stopped_by {
    if refused.has(load) { full.add_all(stops) }
  }

  faults = upstream.filter_map(name => {
    overloaded: Trouble? = if full.has(name) { :overloaded } else { none }
    Fault { component: name, trouble: try (@trouble(name) else overloaded) }
  })

  Lack { is_cooling, faults }
}

// Returns the racks that go without, and whether it's cooling that each lacks.
fn Model.serve_loads(edit self) -> Map<Text, Bool> {
  site = @site
  for name, _ in @ratings { @carrying[name] = 0 }
  @powered = Set()
  @cooled = Map()
  @stopped_by = Map()
  for it in site.coolers {
    if not @is_out(it.name) and @plug_in(it.name, it.from, it.watts) { @powered.add(it.name) }
  }

  var lacking = Map<Text, Bool>()
  for grade in reverse site.grades {
    for rack in site.racks.filter(it => it.promised == grade.name) {
      if not @plug_in(rack.name, rack.from, rack.watts) {
        lacking[rack.name] = false
      } else if not @cool(rack) {
        lacking[rack.name] = true
      }
    }
  }

  lacking
}

// Returns what's lacking for each rack that goes without, unless it's one of the `known` outages.
fn Model.pass_one_second(edit self, known: Map<Text, Outage>) -> Map<Text, Lack> {
  site = @site
  @call_generators()
  unserved = @serve_loads()
  var lacking = Map<Text, Lack>()
  for rack in site.racks {
    if unserved.get(rack.name) is some(is_cooling) and not known.has(rack.name) {
      lacking[rack.name] = @lack(rack, is_cooling)
    }
  }

  var next = copy @energy
  for bank in copy @banks {
    takers = bank.filter(it => not @is_out(it.name) and next[it.name] < it.watt_hours * 3600)
    if takers.is_empty() or not @is_live(takers[0].from) { continue }
    @shares = Map()
    parts = deal(@draw(takers[0].from, takers.sum(it => it.charge_watts)), takers)
    for at, it in takers {
      next[it.name] = min(next[it.name] + parts[at], it.watt_hours * 3600)
    }
  }

  for name, _ in @energy {
    if not @inputs[name].any(input => @is_live(input)) { next[name] -= @carrying[name] }
  }

  if next.any((_, joules) => joules < 0) {
    for name, joules in next {
      if joules < 0 { @energy[name] = 0 }
    }

    return @pass_one_second(known)
  }

  @energy = next
  for it in site.generators {
    if not @called.has(it.name) {
      @delays[it.name] = it.start_seconds
    } else if @delays[it.name] > 0 {
      @delays[it.name] -= 1
    }
  }

  lacking
}

// Deals out the watts one at a time, passing over a battery whose charger can take no more.
fn deal(watts: Int, batteries: [Battery]) -> List<Int> {
  if batteries.size == 1 { return [watts] }
  var parts = List.filled(batteries.size, 0), left = watts
  while left > 0 {
    for at, it in batteries {
      if left > 0 and parts[at] < it.charge_watts {
        parts[at] += 1
        left -= 1
      }
    }
  }

  parts
}

// Repeats the change from `before` some more times, unless a store would be empty or full by then.
fn Model.repeat(edit self, before: Map<Text, Int>, times: Int) -> Bool {
  var after = copy @energy
  for name, joules in @energy {
    if joules == before[name] { continue }
    after[name] += (joules - before[name]) * times
    is_full = @site.batteries.any(it => it.name == name and after[name] >= it.watt_hours * 3600)
    if after[name] <= 0 or is_full { return false }
  }

  @energy = after
  true
}

// Expects an interruption of the rack to be the model's outage, fault for fault.
pub fn expect_outage(site: Site, rack: site.Rack, found: Interruption, outage: Outage) {
  expect found.second == outage.second and (found.need is :cooling) == outage.is_cooling
  expect not found.faults.is_empty()

  blamed = found.faults.filter(fault => {
    fault.trouble is :overloaded and site.coolers.any(it => it.name == fault.component)
  })

  expect found.faults.filter(fault => not blamed.has(fault)) == outage.faults

  // The overloaded coolers close all of the rack's ways out, and none is hidden behind another.
  full = Set.of(blamed.map(fault => fault.component))
  if outage.is_cooling {
    expect first_on_each_way(site, outage.working_coolers, rack.cooled_by, full) == full
  } else {
    expect full.is_empty()
  }
}
