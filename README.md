# rackgrade

Grades the resilience of each rack in a data center. It removes one component at a time, shares out
the capacity that survives, and follows batteries and fuel through a blackout schedule. Each rack
gets the grade it can support, and the weakness that prevents the next one.

    stet build
    tmp/main examples/midrand.json

```text
bank-1: platinum (promised platinum)
bank-2: silver (BELOW the promised platinum)
  not gold: without ats-a, it loses power at 00:28:14 on day 1
  because ups-a is empty, ats-a has failed, ups-b is overloaded
shop-1: silver (BELOW the promised gold)
  not gold: without ats-a, it loses power at 00:28:14 on day 1
  because ups-a is empty, ats-a has failed
shop-2: bronze (BELOW the promised silver)
  not silver: during the blackouts, it loses cooling at 02:00:00 on day 1
  because chiller has no power, substation is blacked out, gen-a is still starting
lab-1: bronze (promised bronze)
  not silver: during the blackouts, it loses power at 17:22:30 on day 1
  because ups-lab is empty, substation is blacked out
promises kept: 2 of 5
```

With no file it reads standard input, and `--json` prints the verdicts as JSON. It exits with 0 if
every promise is kept, 1 if one isn't, 2 if the site can't be read or graded, and 3 if the output
can't be written.

**Speed depends on the size of a site's sections.** Parts of a site that can't affect each other, such
as the halls of a campus, are graded apart. They may have grid feeds and switches in common, if each
of those is rated for more than all the racks, coolers and chargers of the sections that use it. A
common generator, battery or cooler, or a smaller feed, makes them one section.

| A generated week with 2,000 racks | As ten sections | As one |
|-|-|-|
| A UPS and a generator for each side of each hall | 0.1 s | 0.7 s |
| Each UPS is 4 sharing modules | 0.4 s | 6 s |
| The same, and five halls have no generators | 0.2 s | 2 minutes |
| A UPS for each side of each row, and tanks that run dry | 0.1 s | 80 s |
| Each side of each hall has its own blackout times, and each cord a power strip | 4 s | 8 minutes |
| A battery on each of a rack's cords | 10 s | over 2 minutes |

**A week with a battery in each of 2,000 racks may take over an hour if those batteries run out,** though
it took 5 seconds as ten sections. Long chains of moved heat are slow too: a week in which 1,000 racks
each moved heat along 250 coolers took 20 seconds.

**Some rules can flatter a grade,** so a rack may be less safe than its grade says:
- **The site can shed load.** When capacity runs short, coolers come first, then the racks that were
  promised the most, and a load that doesn't fit is dropped. At a site that can't shed, a breaker
  would trip and take the other racks too. There, read any `overloaded` weakness as a threat to every
  rack behind that component.
- **A component fails from the schedule's start.** A failure that comes when a battery is at its
  lowest isn't tried, and could be worse.
- **The schedule doesn't repeat.** Batteries and tanks start full, and may end nearly empty. Make it
  as long as the run of blackouts that the grade should cover.
- **Equipment is ideal.** A transfer switch changes over with no gap, a battery has no losses, and a
  cooler's own draw isn't counted as heat. An input of a sharing switch that's too small for its share
  runs at its rating, and doesn't trip.
- **A generator that any load needs on a normal day is already running, and idles for free.** So a 1 W
  load that's wired straight to it hides its start time from every rack.
- **A shed rack drains no battery.** So a rack may last through a blackout only because another on its
  UPS was too large to fit.
- **A short schedule lets a battery stand in for a second feed.** A rack with one feed survives the loss
  of that feed if its battery outlasts the schedule.

Cooling has no grace period, so coolers need a battery to bridge a generator's start.
[NOTES.md](NOTES.md) has the other rules.

## Describing a site
A site is a JSON object, as in [examples/midrand.json](examples/midrand.json). Numbers are whole.
Each item of a list has a `name`, and a field with `?` may be left out.

| List | Fields | What it is |
|-|-|-|
| `feeds` | `watts`, `from`? | A grid connection or, with `from`, anything that passes one component's power on, such as a transformer or a distribution board |
| `switches` | `watts`, `from` (list), `parallel`?, `share`? | Connects the first input that has power. A parallel one adds its inputs together, and with `share` divides each load equally among them |
| `generators` | `watts`, `start_seconds`, `fuel_watt_hours`? | Starts when no input listed ahead of it has grid power, unless it's a waiting backup. A sharing switch differs, as below. With no fuel figure, it never runs out |
| `batteries` | `watts`, `from`, `watt_hours`, `charge_watts` | A UPS. It supplies from its store while its input is dark, and recharges from spare power |
| `coolers` | `watts`, `from` (list), `removes_watts`, `cooled_by`? (list) | Draws `watts`. With `cooled_by`, it also needs those coolers, such as chillers, to take its heat |
| `racks` | `watts`, `from` (list), `cooled_by` (list), `promised` | Needs `watts` of power, and as much cooling from any of its coolers |
| `grades` | `blackouts`?, `failures`? (list) | From lowest to highest. Each asks for all that those below it do |

For a feed, a switch, a generator or a battery, `watts` is the most that it can carry.

A parallel switch fills each input before the next, unless it has `"share": true`. **Use `share` for
equipment that really does share its load,** such as paralleled UPS modules or synchronized generators.
Three 100 kW, 100 kWh modules then carry 150 kW for 120 minutes, and not 90. Leave it out if a later
input is a reserve that only takes what the earlier ones can't. It's bad input on a switch that isn't
parallel.

    {"name": "bus", "watts": 300000, "from": ["u1", "u2", "u3"], "parallel": true, "share": true}

- Each rack, cooler and recharge is divided by itself among the inputs that have power in that second,
  with odd watts on the first. An empty battery or a generator that's still starting takes no part.
- An input that can't carry its share carries what it can, and the others divide the rest.
- An input with a grid connection wired anywhere behind it calls its generators even when an input
  listed ahead has grid power, and behind it the usual rules decide which are needed. So a module's own
  standby generator starts when its own feed is lost. An input with no grid connection behind it is
  called only when none that's listed ahead has grid power.
- Batteries that feed only one sharing switch, the same one, and have the same `from`, are a *bank*.
  A bank recharges as one load, in the turn of whichever of them comes first in `batteries`. What
  reaches it is divided equally among those that haven't failed and aren't full, with odd watts on
  those that the switch lists first. If a charger can't take its part, the others divide the rest.
- **Other batteries recharge one after another,** in the order listed, even on one sharing switch. So if
  modules each have their own `from`, or feed something else too, and spare power is short, the last
  ones start the next blackout with less, and are empty first.

A backup generator waits for the main one. At a transfer switch from `["grid", "g1", "g2"]`, g2 begins
to start only when g1 has failed, is out of fuel or is cut off, so a battery has to bridge both starts.
An input with a grid connection wired behind it never waits, and a parallel switch starts its
generators together.

Racks get cooling from the highest promise down, and then as listed. An earlier rack's heat moves to
its other coolers if that makes room, but it never loses a watt to a later rack. The order of a
`cooled_by` list never changes a grade.

Every grade asks a rack to run for the schedule's length with nothing wrong. `"blackouts": true` adds
the blackouts. `failures` adds the loss of any one component of the listed kinds: `feed`, `switch`,
`generator`, `battery` or `cooler`. A grade that has both also asks for each loss during the blackouts,
but only of the kinds that it lists itself. A standby generator's loss matters only then, so list
`generator` in a grade that has blackouts.

`schedule` has its length in `minutes`, and a list of `blackouts`. Each of those has `start_minute`,
`minutes` and, if it doesn't hit every grid connection, a list of `feeds`. A site is refused if a
grade asks for blackouts and the schedule has none.

## Answering orders
`--orders FILE` says which of a list of orders can be sold, in place of the report. No file is written.

    tmp/main --orders examples/orders.json examples/midrand.json

```text
lab-2: accepted (500 W, bronze)
bank-3: REFUSED (7000 W, platinum)
  bank-3: silver (BELOW the promised platinum)
    not gold: without ats-a, it loses power at 00:23:24 on day 1
    because ups-a is empty, ats-a has failed, ups-b is overloaded
  could have 6000 W at platinum
  could have 7000 W at silver
bank-2: accepted (6000 W, platinum)
orders accepted: 2 of 3
promises kept: 4 of 6
```

The file is a JSON list, as in [examples/orders.json](examples/orders.json). An order has a rack's
fields, and adds a rack at the end of the site's list. With `"change": true` it replaces the site's
rack of that name, in its place.

Orders are decided as listed, each on the site with those accepted so far. An order is refused if its
own rack would be below its promise, or if another rack would be both below its promise and lower than
just before. So a rack may lose a grade that it was never promised. **A rack that already has no grade
blocks no order, even one that takes its power.**

A refused order changes nothing, and gets up to two offers, which reserve nothing:
- **Fewer watts:** a figure that would be accepted while one watt more wouldn't. **It may not be the
  largest that would be accepted,** since loads are shed and several figures can qualify. The same one
  is given on every run. There's none if 1 W would be refused, even where a larger figure would fit.
- **A lower grade:** the highest one at which its full watts would be accepted.

`--json` prints `answers` and `verdicts`. Each answer has `order`, `accepted`, `blocked_by` (verdicts),
`offer_watts` and `offer_grade`. The verdicts are for the site with all the accepted orders in.

It exits with 0 if every order is accepted, even where an old promise is broken, and 1 if one is
refused. It exits with 2 and prints no answers if `--orders` is given more than once, the site is bad,
the orders can't be read, or any order isn't valid as a rack of this site, takes a name that's in use,
changes a rack that the site doesn't have, or has another order's name.

An accepted order takes one more grading. A refused one takes one for each lower grade that's tried,
and about 15 to 25 to find its watts, or up to 45 for an offer of gigawatts. On a 2,000-rack week
that's graded in 0.06 seconds as ten sections, a refused order took 1.6 seconds, and 22 as one
section. Those gradings have the order in, so they're slower than the site's own if it survives trials
that no other rack of its section reaches. One such order took 0.2 seconds in a hall that's a section,
and 100 where the whole campus was one.

## As a library
Add it to your project with `stet add FOLDER dc/rackgrade`, where the scope `dc` is yours to
choose. [rackgrade.stet](rackgrade.stet) lists what you can use. `grade_racks` takes a `Site`, which
you build or read with `Site.from_json`, and returns a `Verdict` for each rack. It fails with a
`Problem` if the site doesn't make sense. `answer_orders` also takes a list of `Order`, which you build
or read with `Order.list_from_json`, and returns the `Decisions` that `--json` prints. It fails with a
`Problem` for a bad site, and a `BadOrder` for a bad order. The library does no input or output.

```stet
import dc/rackgrade { Cooler, Feed, Grade, Rack, Schedule, Site, grade_racks }

fn main() {
  site = Site {
    feeds: [Feed { name: "grid", watts: 9000 }],
    coolers: [Cooler { name: "crac", watts: 1000, from: ["grid"], removes_watts: 5000 }],
    racks: [Rack { name: "r1", watts: 4000, from: ["grid"], cooled_by: ["crac"], promised: "gold" }],
    grades: [Grade { name: "bronze" }, Grade { name: "gold", failures: [:feed] }],
    schedule: Schedule { minutes: 1440 },
  }

  for verdict in grade_racks(site) {
    Console.print("{verdict.rack}: {verdict.grade else "no grade"}")  // r1: bronze
  }
}
```

## What's proved, and what's tested
The proofs cover what `grade_racks` and `answer_orders` return. They don't say that bad input is
refused, or that grading ends without a panic. A *trial* is one run through the schedule, with or
without the blackouts, and with at most one component failed. The numbers are those of the rules in
[NOTES.md](NOTES.md).

**A trial is run on each section by itself,** with nothing failed if the failed component is elsewhere.
What's said of a trial below is proved of those runs, and so is how little the sections have in common.
That a single run through the whole site would give the very same interruptions is only tested.

**That a rack isn't graded too low is only partly proved.** It's only tested that a load which fits
gets its power, in its turn, and that a battery recharges when it can. A slip there could give too low
a grade, a false weakness or a needless refusal of an order, and leave all of the proofs true (5, 6, 13).

### Proved
**The verdicts** (src/grading.stet)
- Each rack gets its own verdict, in the order listed. A promise is called kept just when the grade
  is at least the promised one.
- A rack isn't interrupted in any trial of its grade or of a lower one (5).
- A rack below the top grade is told its weakness: a trial of the very next grade that interrupts it,
  at which second, and whether it loses power or cooling (5, 6).
- No rack has a grade that removes a component on which all of its power, or all of its cooling,
  depends (2). A battery downstream of that component counts as a source, for as long as it lasts.
- No rack has a grade that asks for blackouts if the schedule has none (11).
- The trials use the site's own components, figures and connections. They run for the whole schedule,
  with just its blackouts or with none. Racks are ranked from the highest promise down, and then as
  listed.

**Sections** (src/sections.stet, src/survey.stet, src/proofs/independence.stet)
- Each rack is judged in a section that has all that it depends on, with the same figures and
  connections. Each generator, battery and cooler is in just one section.
- Whatever happens in each section, no component carries more than its rating for all of them together
  (1). A feed or a switch that's in several is never even full.

**Orders** (src/sales.stet)
- With all the accepted orders in, each has its promised grade, and no other rack is both below its
  promise and lower than it began (12). The verdicts are those that `grade_racks` gives that site.
- Each order is judged on the site with just the earlier accepted ones in. It's refused just when a
  rack blocks it there, and `blocked_by` is just those racks' verdicts, in the site's order (13).
- Nothing would block an offer in that order's place (14). One watt more than the watts offered would
  be refused, and so would each grade between the one offered and the one ordered.
- A refused order of 2 W or more is offered fewer watts just when 1 W would be accepted. A refused
  order is offered a lower grade just when one would be accepted.

**A trial** (src/proofs/history.stet, src/proofs/exposure.stet, src/proofs/lockstep.stet)
- At every second, the failed component and the blacked-out feeds are out, no other feed, switch or
  battery is, and an empty store supplies nothing. A rack's interruption is the first second at which
  it isn't given its power or its cooling.
- A rack that isn't interrupted has all of its watts and as much cooling at every second, from
  coolers that have all of their own watts (3).
- A generator runs only after it has been needed, with no break, for its whole start time (9), and
  from that very second it does run, unless it has failed or is out of fuel (9). It's needed when, on
  some way from a load, no input is waiting and none that's listed ahead has grid power. So a backup
  that's only waiting is stopped. But a sharing switch that's needed always calls on each input that has
  a grid connection behind it (10). The time before the schedule counts as a normal day.
- A battery or a tank loses just what its component supplies, for loads and for recharging. A battery
  gains only what reaches its input from a source, within its charger's limit and its size. No store
  is run past empty, and over a whole trial none gives more than it started with and was given (4).
  The only other loss is a remainder of less than a second at the component's rating.
- Two batteries that feed only one sharing switch, and have the same rating and the same `from`, drain
  at the same rate until one is empty or has failed. The one that the switch lists first may give one
  watt more for each load or recharge. If they also have the same size and charger, they get the
  same recharge while neither has failed or is full, but for one watt more on the first (15). That's
  about their rates: that those add up to their being empty together is only tested.
- Each bank divides what it gets equally. A battery has less than another only by an odd watt, or if it
  can take no more.

**One instant** (src/allocation.stet, src/energy.stet, src/sharing.stet, src/banks.stet)
- No component is promised more than its rating, for loads and recharging together (1). Each
  promised watt starts at something that its user is connected to, and follows live components all
  the way back to a source. So a cooler that has no power takes no heat (1).
- A sharing switch divides the watts of each rack, cooler, bank and other battery equally among its live
  inputs, with odd watts on the first. An input gets less only if it ends up with no room: it's full,
  or so is something on each of its ways back to a source.
- If a rack is refused cooling, there's no way at all to share the working coolers that would cool it
  and leave every earlier rack what it has (7). No rack holds more cooling than its watts, or any
  while it has no power.
- A cooler is blamed for such a refusal only if it's full. Passing that on to the weakness is only
  tested.
- All the heat that a rack is given cooling for has a way outside (src/heat.stet).

### Only tested
These are compared with a separate model that works by name, second by second, on random sites of
a few minutes and of up to a week. On the long ones, the model works out a quiet minute from its first
second.
- That a load which fits gets its power, the order in which coolers, racks and batteries get theirs,
  how a load is split between its cords, and that a battery or a bank gets all the recharge that's
  spare.
- How much an input of a sharing switch carries when it has no room for its whole share, and that
  dividing a load ends. The model follows each watt by itself, on sites with small loads.
- The faults that a weakness names. Overloaded coolers are checked on random halls to be just the
  first full one on each of the rack's ways out.

On random campuses, every trial of each section is compared with that trial of the whole site.
Identical modules are tested to last just as long as one battery of their total size (15).

Shuffling `cooled_by` lists is tested on random sites to change no grade (8). Examples test reading
JSON, which sites and lists of orders are bad input, which trial is named if a rack fails several, the
printed reports and the exit codes. Answers to random orders are also compared with a model, which
orders each offer again. test/campus.py grades 2,000 racks with the built program, with and without
backup generators, and times a hall with batteries in its racks. test/orders.py times the largest
order for 2,000 racks, and test/sharing.py a campus whose UPS modules share. test/weeks.py times other
2,000-rack weeks and an order, and checks that time grows only with the number of halls.
test/library.sh calls the library from another project.

### Checked at run time
The numbers that are read are in range, and each component comes after its inputs once they're sorted.
Every call checks that the sections leave nothing out and share only what they may, and that each
battery of a bank is given the part that was worked out for it. Indexes and sums that aren't proved
safe are checked too, and panic if they're wrong, as those checks do.
