# rackgrade

A data center sells each rack with a promise, such as "gold: it stays up through the blackouts, even
if any one component fails". rackgrade checks those promises. You describe the site's equipment, its
racks, what each grade means and a schedule of blackouts. It tells you the grade that each rack really
supports, and the weakness that prevents the next one. It can also say which new orders the site has
room for. It's a command, and a library for programs that are written in Stet.

It works by running trials. A *trial* is one run through the schedule, with or without the blackouts,
and with at most one component failed. It follows the power, the cooling, and the energy in each
battery and fuel tank. A rack fails the trial if it's short of power or cooling for even a second, and
it gets a grade if it passes every trial of that grade and of those below it.

## Grading a site
Build the command, and give it the example site:

    stet build
    tmp/main examples/midrand.json

```text
bank-1: platinum (promised platinum)
bank-2: silver (BELOW the promised platinum)
  not gold: without ats-a, it loses power at 00:28:14 on day 1
  because ups-a is empty, ats-a has failed, ups-b is overloaded
shop-1: silver (BELOW the promised gold)
  not gold: without ats-a, it loses power at 00:28:14 on day 1
  because ups-a is empty, ats-a has failed
shop-2: bronze (BELOW the promised silver)
  not silver: during the blackouts, it loses cooling at 02:00:00 on day 1
  because chiller has no power, substation is blacked out, gen-a is still starting
lab-1: bronze (promised bronze)
  not silver: during the blackouts, it loses power at 17:22:30 on day 1
  because ups-lab is empty, substation is blacked out
promises kept: 2 of 5
```

Each rack gets a *verdict*, with the grade that it earned and the one that it was promised. Below that
is its *weakness*, which is the first trial of the next grade that it fails. For example, bank-2 isn't
gold because, when the switch ats-a fails, the battery ups-a runs out after 28 minutes, and the battery
ups-b has no room for the rack.

With no file, the command reads standard input, and `--json` prints the same verdicts as JSON. It exits
with 0 if every promise is kept, 1 if one isn't, 2 if the site can't be read or graded, and 3 if the
output can't be written.

## Describing a site
A site is a JSON object. This one has a single rack and its cooler, on a battery that holds enough for
one hour. Its schedule has a blackout of two hours.

```json
{
  "feeds": [{"name": "grid", "watts": 10000}],
  "batteries": [{"name": "ups", "watts": 8000, "from": "grid", "watt_hours": 5000, "charge_watts": 1000}],
  "coolers": [{"name": "crac", "watts": 1000, "from": ["ups"], "removes_watts": 5000}],
  "racks": [{"name": "r1", "watts": 4000, "from": ["ups"], "cooled_by": ["crac"], "promised": "silver"}],
  "grades": [{"name": "bronze"}, {"name": "silver", "blackouts": true}],
  "schedule": {"minutes": 1440, "blackouts": [{"start_minute": 360, "minutes": 120}]}
}
```

Save it as site.json, and `tmp/main site.json` prints this:

```text
r1: bronze (BELOW the promised silver)
  not silver: during the blackouts, it loses power at 07:00:00 on day 1
  because ups is empty, grid is blacked out
promises kept: 0 of 1
```

### Equipment and racks
The feeds, switches, generators, batteries and coolers are the site's *components*. Each item of a list
has a `name`, and `from` names its *inputs*, which are the components that it draws power from. The
racks and coolers are the *loads*, and a load's inputs are its *cords*. Numbers are whole, and a field
with `?` may be left out.

| List | Fields | What it is |
|-|-|-|
| `feeds` | `watts`, `from`? | A connection to the grid or, with `from`, anything that passes one component's power on, such as a transformer or a distribution board |
| `switches` | `watts`, `from` (list), `parallel`?, `share`? | Joins several inputs, in one of the three ways below |
| `generators` | `watts`, `start_seconds`, `fuel_watt_hours`? | Supplies power once it has started. With no fuel figure, it never runs out |
| `batteries` | `watts`, `from`, `watt_hours`, `charge_watts` | An uninterruptible power supply (UPS). It supplies its own energy while its input has no power, and recharges from spare power |
| `coolers` | `watts`, `from` (list), `removes_watts`, `cooled_by`? (list) | Draws `watts`, and removes up to `removes_watts` of heat. With `cooled_by`, it also needs those coolers, such as chillers, to take its heat |
| `racks` | `watts`, `from` (list), `cooled_by` (list), `promised` | Needs `watts` of power, and as much cooling from any of its coolers. `promised` names a grade |

For a feed, a switch, a generator or a battery, `watts` is its *rating*, which is the most that it can
carry.

### Grades and the schedule
`grades` lists the grades from lowest to highest, and each asks for all that those below it do. Every
grade asks a rack to run for the schedule's length with nothing wrong. `"blackouts": true` adds the
blackouts. `failures` adds the loss of any one component of the listed kinds: `feed`, `switch`,
`generator`, `battery` or `cooler`. A grade that has both also asks for each loss during the blackouts,
but only of the kinds that it lists itself. A standby generator's loss matters only then, so list
`generator` in a grade that has blackouts.

`schedule` has its length in `minutes`, and a list of `blackouts`. Each of those has `start_minute`,
`minutes` and, if it doesn't hit every grid connection, a list of `feeds`. A site is refused if a
grade asks for blackouts and the schedule has none.

### Who is served first
Coolers get power first. Racks follow, from the highest promise down, and as they're listed between
equals. Batteries recharge from what's left, in the order listed.

Racks get cooling in the same order as power. An earlier rack's heat moves to its other coolers if that
makes room, but it never loses a watt to a later rack. The order of a `cooled_by` list never changes a
grade. Cooling has no grace period, so coolers need a battery to bridge a generator's start.

### Switches
- A *transfer switch* is the default. It connects the first of its inputs that has power.
- A *parallel switch* has `"parallel": true`. It adds its inputs together, and fills each before the next.
- A *sharing switch* is a parallel switch that also has `"share": true`. It divides each load equally
  among its inputs. `share` is bad input on a switch that isn't parallel.

**Use `share` for equipment that really does share its load,** such as synchronized generators, or a
UPS that's made of several batteries side by side, which are called *modules*. Three 100 kW, 100 kWh
modules then carry 150 kW for 120 minutes, and not 90. Leave it out if a later input is a reserve that
only takes what the earlier ones can't.

    {"name": "bus", "watts": 300000, "from": ["u1", "u2", "u3"], "parallel": true, "share": true}

- Each rack, cooler and recharge is divided by itself among the inputs that have power in that second.
  Any *odd watts*, which are left over from an equal division, go to the first inputs. An empty battery
  or a generator that's still starting takes no part.
- An input that can't carry its share carries what it can, and the others divide the rest.
- Batteries that feed only one sharing switch, the same one, and have the same `from`, are a *bank*.
  A bank recharges as one load, in the turn of whichever of them comes first in `batteries`. What
  reaches it is divided equally among those that haven't failed and aren't full, with odd watts on
  those that the switch lists first. If a charger can't take its part, the others divide the rest.
- **Other batteries recharge one after another,** in the order listed, even on one sharing switch. So if
  modules each have their own `from`, or feed something else too, and spare power is short, the last
  ones start the next blackout with less, and are empty first.

### Generators
A generator begins to start when it's *needed*. Usually that's when no input that its switch lists
ahead of it has power from the grid.

A backup generator waits for the main one. At a transfer switch from `["grid", "g1", "g2"]`, g2 begins
to start only when g1 has failed, is out of fuel or is cut off, so a battery has to bridge both starts.
An input with a grid connection wired behind it never waits, and a parallel switch starts its
generators together.

A sharing switch calls on every input that has a grid connection wired anywhere behind it, even when an
input listed ahead has grid power. Behind that input, the usual rules decide which generators are
needed. So a module's own standby generator starts when its own feed is lost.

[NOTES.md](NOTES.md) has the finer rules.

## What can flatter a grade
Some rules are kinder than a real site may be, so **a rack may be less safe than its grade says:**
- **The site can shed load.** When capacity runs short, a load that doesn't fit in its turn is *shed*,
  or dropped, and the others keep their power. At a site that can't shed, a breaker would trip and take
  the other racks too. There, read any `overloaded` weakness as a threat to every rack behind that
  component.
- **A component fails from the schedule's start,** and isn't repaired. A failure that comes when a
  battery is at its lowest isn't tried, and could be worse.
- **The schedule doesn't repeat.** Batteries and tanks start full, and may end nearly empty. Make it
  as long as the run of blackouts that the grade should cover.
- **Equipment is ideal.** A transfer switch changes over with no gap, and a cooler's own draw isn't
  counted as heat. A battery has no losses, so give its net figures. An input of a sharing switch that's
  too small for its share runs at its rating, and doesn't trip.
- **A generator that any load needs on a normal day is already running, and idles for free.** So a 1 W
  load that's wired straight to it hides its start time from every rack.
- **A shed rack drains no battery.** So a rack may last through a blackout only because another on its
  UPS was too large to fit.
- **A short schedule lets a battery stand in for a second feed.** A rack with one feed survives the loss
  of that feed if its battery outlasts the schedule.

## Answering orders
`--orders FILE` says which of a list of orders can be sold, in place of the report. No file is written.

    tmp/main --orders examples/orders.json examples/midrand.json

```text
lab-2: accepted (500 W, bronze)
bank-3: REFUSED (7000 W, platinum)
  bank-3: silver (BELOW the promised platinum)
    not gold: without ats-a, it loses power at 00:23:24 on day 1
    because ups-a is empty, ats-a has failed, ups-b is overloaded
  could have 6000 W at platinum
  could have 7000 W at silver
bank-2: accepted (6000 W, platinum)
orders accepted: 2 of 3
promises kept: 4 of 6
```

The file is a JSON list, as in [examples/orders.json](examples/orders.json). An order has a rack's
fields, and adds a rack at the end of the site's list. With `"change": true` it replaces the site's
rack of that name, in its place.

Orders are decided as listed, each on the site with those accepted so far. An order is refused if a
rack *blocks* it. Its own rack does that if it would be below its promise, and another rack does if it
would be both below its promise and lower than just before. So a rack may lose a grade that it was never
promised. **A rack that already has no grade blocks no order, even one that takes its power.**

A refused order changes nothing, and gets up to two offers, which reserve nothing:
- **Fewer watts:** a figure that would be accepted while one watt more wouldn't. **It may not be the
  largest that would be accepted,** since loads are shed and several figures can qualify. The same one
  is given on every run. There's none if 1 W would be refused, even where a larger figure would fit.
- **A lower grade:** the highest one at which its full watts would be accepted.

`--json` prints `answers` and `verdicts`. Each answer has `order`, `accepted`, `blocked_by` (verdicts),
`offer_watts` and `offer_grade`. The verdicts are for the site with all the accepted orders in.

It exits with 0 if every order is accepted, even where an old promise is broken, and 1 if one is
refused. It exits with 2 and prints no answers if `--orders` is given more than once, the site is bad,
the orders can't be read, or any order isn't valid as a rack of this site, takes a name that's in use,
changes a rack that the site doesn't have, or has another order's name.

## How long it takes
A *section* is a part of a site that can't affect the rest, such as one hall of a campus. Sections are
graded apart, so the time depends mostly on how large they are. They may have grid feeds and switches in
common, if each of those is rated for more than all the racks, coolers and chargers of the sections
that use it. A common generator, battery or cooler, or a smaller feed, makes them one section.

**A large site that's one section may take minutes, and so may an order there.**

| A generated week with 2,000 racks | As ten sections | As one |
|-|-|-|
| A UPS and a generator for each side of each hall | 0.1 s | 0.7 s |
| Each UPS is 4 sharing modules | 0.4 s | 6 s |
| The same, and five halls have no generators | 0.2 s | 2 minutes |
| A UPS for each side of each row, and tanks that run dry | 0.1 s | 80 s |
| Each side of each hall has its own blackout times, and each cord a power strip | 4 s | 8 minutes |
| A battery on each of a rack's cords | 10 s | over 2 minutes |

**A week with a battery in each of 2,000 racks may take over an hour if those batteries run out,** though
it took 5 seconds as ten sections. Long chains of moved heat are slow too: a week in which 1,000 racks
each moved heat along 250 coolers took 20 seconds.

An accepted order takes one more grading. A refused one takes one for each lower grade that's tried,
and about 15 to 25 to find its watts, or up to 45 for an offer of gigawatts. On a 2,000-rack week
that's graded in 0.06 seconds as ten sections, a refused order took 1.6 seconds, and 22 as one
section. Those gradings have the order in, so they're slower than the site's own if it survives trials
that no other rack of its section reaches. One such order took 0.2 seconds in a hall that's a section,
and 100 where the whole campus was one.

## As a library
Add it to your project with `stet add FOLDER dc/rackgrade`, where the scope `dc` is yours to
choose. [rackgrade.stet](rackgrade.stet) lists what you can use. `grade_racks` takes a `Site`, which
you build or read with `Site.from_json`, and returns a `Verdict` for each rack. It fails with a
`Problem` if the site doesn't make sense. `answer_orders` also takes a list of `Order`, which you build
or read with `Order.list_from_json`, and returns the `Decisions` that `--json` prints. It fails with a
`Problem` for a bad site, and a `BadOrder` for a bad order. The library does no input or output.

```stet
import dc/rackgrade { Cooler, Feed, Grade, Rack, Schedule, Site, grade_racks }

fn main() {
  site = Site {
    feeds: [Feed { name: "grid", watts: 9000 }],
    coolers: [Cooler { name: "crac", watts: 1000, from: ["grid"], removes_watts: 5000 }],
    racks: [Rack { name: "r1", watts: 4000, from: ["grid"], cooled_by: ["crac"], promised: "gold" }],
    grades: [Grade { name: "bronze" }, Grade { name: "gold", failures: [:feed] }],
    schedule: Schedule { minutes: 1440 },
  }

  for verdict in grade_racks(site) {
    Console.print("{verdict.rack}: {verdict.grade else "no grade"}")  // r1: bronze
  }
}
```

## What's proved, and what's only tested
Stet's compiler can prove that a claim about the code holds for every input, while a test tries only
some inputs. `stet prove --thorough` checks the proofs, and `stet test --thorough --scripts` runs the
tests. The numbers in parentheses below are those of the rules in [NOTES.md](NOTES.md).

The proofs are about the answers that the library returns, and they stop short in three ways:
- **It's only tested that grading in sections gives the same answers as trials of the whole site.** What's
  proved of a trial is proved of each section's run, in which nothing has failed if the failed
  component is elsewhere.
- **It's only partly proved that a rack isn't graded too low.** It's only tested that a load which fits
  gets its power in its turn, and that a battery recharges when it can. A slip there could give too low
  a grade, a false weakness or a needless refusal of an order, and leave all of the proofs true (5, 6, 13).
- They don't say that bad input is refused, or that grading ends without a panic, which is a stop with
  an internal error.

### Proved
**A grade is earned.** Each rack passes every trial of its grade and of the lower ones (5), and its
promise is called kept just when its grade is at least that high. Its weakness is a trial of the very
next grade that it fails, with the second at which it first loses power or cooling (6). The trials use
the site's own equipment, figures and connections, and its whole schedule, and rank the racks by their
promises. No rack gets a grade for blackouts from a schedule that has none (11).

**A rack that passes a trial is protected throughout it.** At every second it has all of its watts and
as much cooling, from coolers that have all of their own watts (3). Each watt comes from a source
through components that are connected and working, and all of its heat has a way outside.

**A common component is never counted twice.** No component carries more than its rating, for loads and
recharging together (1). No rack has a grade that removes a component on which all of its power, or all
of its cooling, depends (2). A battery that's downstream of that component counts as a source for as
long as it lasts.

**Energy doesn't come from nowhere.** A battery or a tank never gives more than it started with and was
given, and a battery gains only what reaches it, within its charger's limit and its size (4). Each
loses just what it supplies, apart from a remainder that wouldn't last a second at its rating.

**Generators start on time.** A generator runs just when it has been needed, with no break, for its whole
start time, unless it has failed or is out of fuel (9). The time before the schedule counts as a normal
day. A sharing switch never holds back an input that has a grid connection behind it (10).

**Sharing is even.** A sharing switch divides each load equally, and an input gets less only if it has no
room. A bank divides its recharge equally, as far as its chargers allow. So two identical modules of a
bank drain at the same rate until one is empty or has failed, and recharge at the same rate until one is
full or has failed, apart from odd watts (15). That they're therefore empty together is only tested.

**Cooling isn't refused without cause.** If a rack is refused cooling, no use of the working coolers could
have cooled it and left each earlier rack what it has (7). No rack holds more cooling than its watts,
or any while it has no power. A cooler is blamed for a refusal only if it's full, though passing that
on to the weakness is only tested.

**Sections don't hide an overload.** Each rack is judged in a section that has an exact copy of all that
it depends on. Each generator, battery and cooler is in just one section, and what several sections have
in common is never even full. For as long as the same batteries and tanks are empty, a section also has
the same blackouts, the same generators running and the same power inputs in use as in a trial of the
whole site. That the same watts then flow, and the same racks go without, is only tested.

**Orders harm nobody.** With all the accepted orders in, each has its promised grade, and no other rack is
both below its promise and lower than it began (12). An order is refused just when a rack blocks it,
and its answer names just those racks (13). Each offer would be accepted in that order's place (14),
while one watt more wouldn't, and nor would any grade between the one offered and the one ordered. A
refused order is always offered a lower grade if one would be accepted, and fewer watts if 1 W would be.

### Only tested
A separate, slow model follows a trial second by second, and the program is compared with it on random
sites that run for a few minutes or for up to a week. On the long ones, the model works out a quiet
minute from its first second. That comparison is what checks these things:
- A load that fits gets its power, in its turn, and is split between its cords as the rules say.
- A battery or a bank gets all the recharge that's spare.
- An input of a sharing switch carries what it can when it has no room for its whole share.
- A weakness names the right faults.

Each trial of each section is compared with that trial of the whole site on random campuses. Some of
those run through days of blackouts, and some have so many tiny halls that several are graded together.
Other random tests check that identical modules last as long as one battery of their total size (15),
that shuffling a `cooled_by` list changes no grade (8), and that answers to orders match a model.

Examples test reading JSON, bad input and which problem is reported first, which trial is named if a
rack fails several, the printed reports and the exit codes. The scripts in test/ run the built command
on this page's examples, time it on weeks of 2,000 racks, and call the library from another project.

### Checked on every call
The numbers that are read have to be in range. The program also checks that each component is numbered
after its inputs, that the sections leave nothing out and have in common only what they may, and that
each battery of a bank is given the part that was worked out for it. It panics if one of those checks
fails, or if an index or a sum that isn't proved safe is wrong.
