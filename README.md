# rackgrade

Grades the resilience of each rack in a data center. It removes one component at a time, shares out
the capacity that survives, and follows batteries and fuel through a blackout schedule. Each rack
gets the grade it can support, and the weakness that prevents the next one.

    stet build
    tmp/main examples/midrand.json

```text
bank-1: platinum (promised platinum)
bank-2: silver (BELOW the promised platinum)
  not gold: without ats-a, it loses power at 00:28:14 on day 1
  because ups-a is empty, ats-a has failed, ups-b is overloaded
shop-1: silver (BELOW the promised gold)
  not gold: without ats-a, it loses power at 00:28:14 on day 1
  because ups-a is empty, ats-a has failed
shop-2: bronze (BELOW the promised silver)
  not silver: during the blackouts, it loses cooling at 02:00:00 on day 1
  because chiller has no power, substation is blacked out, gen-a is still starting
lab-1: bronze (promised bronze)
  not silver: during the blackouts, it loses power at 17:22:30 on day 1
  because ups-lab is empty, substation is blacked out
promises kept: 2 of 5
```

With no file it reads standard input, and `--json` prints the verdicts as JSON. It exits with 0 if
every promise is kept, 1 if one isn't, 2 if the site can't be read or graded, and 3 if the output
can't be written. On generated sites, a week with 2,000 racks took 2 to 10 seconds, and a month with
5,000 took from 24 seconds to about 2 minutes. Long chains of moved heat are slower: a week in which
1,000 racks each moved heat along 250 coolers took 20 seconds.

**Three rules can flatter a grade,** so a rack may be less safe than its grade says:
- **The site can shed load.** When capacity runs short, coolers come first, then the racks that were
  promised the most, and a load that doesn't fit is dropped. At a site that can't shed, a breaker
  would trip and take the other racks too. There, read any `overloaded` weakness as a threat to every
  rack behind that component.
- **A component fails from the schedule's start.** A failure that comes when a battery is at its
  lowest isn't tried, and could be worse.
- **The schedule doesn't repeat.** Batteries and tanks start full, and may end nearly empty. Make it
  as long as the run of blackouts that the grade should cover.

Cooling has no grace period, so coolers need a battery to bridge a generator's start.
[NOTES.md](NOTES.md) has the other rules.

## Describing a site
A site is a JSON object, as in [examples/midrand.json](examples/midrand.json). Numbers are whole.
Each item of a list has a `name`, and a field with `?` may be left out.

| List | Fields | What it is |
|-|-|-|
| `feeds` | `watts`, `from`? | A grid connection or, with `from`, anything that passes one component's power on, such as a transformer or a distribution board |
| `switches` | `watts`, `from` (list), `parallel`? | Connects the first input that has power. A parallel one adds its inputs together |
| `generators` | `watts`, `start_seconds`, `fuel_watt_hours`? | Starts when it's needed. With no fuel figure, it never runs out |
| `batteries` | `watts`, `from`, `watt_hours`, `charge_watts` | A UPS. It supplies from its store while its input is dark, and recharges from spare power |
| `coolers` | `watts`, `from` (list), `removes_watts`, `cooled_by`? (list) | Draws `watts`. With `cooled_by`, it also needs those coolers, such as chillers, to take its heat |
| `racks` | `watts`, `from` (list), `cooled_by` (list), `promised` | Needs `watts` of power, and as much cooling from any of its coolers |
| `grades` | `blackouts`?, `failures`? (list) | From lowest to highest. Each asks for all that those below it do |

For a feed, a switch, a generator or a battery, `watts` is the most that it can carry.

Racks get cooling from the highest promise down, and then as listed. An earlier rack's heat moves to
its other coolers if that makes room, but it never loses a watt to a later rack. The order of a
`cooled_by` list never changes a grade.

Every grade asks a rack to run for the schedule's length with nothing wrong. `"blackouts": true` adds
the blackouts. `failures` adds the loss of any one component of the listed kinds: `feed`, `switch`,
`generator`, `battery` or `cooler`. A grade that has both also asks for each loss during the blackouts.

`schedule` has its length in `minutes`, and a list of `blackouts`. Each of those has `start_minute`,
`minutes` and, if it doesn't hit every grid connection, a list of `feeds`.

## As a library
`grade_racks` takes a `Site` from src/site.stet, and returns a `Verdict` for each rack. It fails with
a `Problem` if the site doesn't make sense. Only src/main.stet does any input or output.

```stet
import /src/grading { grade_racks }
import /src/site { Cooler, Feed, Grade, Rack, Schedule, Site }

fn main() {
  site = Site {
    feeds: [Feed { name: "grid", watts: 9000 }],
    coolers: [Cooler { name: "crac", watts: 1000, from: ["grid"], removes_watts: 5000 }],
    racks: [Rack { name: "r1", watts: 4000, from: ["grid"], cooled_by: ["crac"], promised: "gold" }],
    grades: [Grade { name: "bronze" }, Grade { name: "gold", failures: [:feed] }],
    schedule: Schedule { minutes: 1440 },
  }

  for verdict in grade_racks(site) {
    Console.print("{verdict.rack}: {verdict.grade else "no grade"}")  // r1: bronze
  }
}
```

## What's proved, and what's tested
Proved, for the calls that return:
- When power and cooling are shared out among racks and coolers, no component is promised more than
  its rating. Each promised watt starts at something that its user is connected to, and follows live
  components all the way back to a source. So a cooler that has no power takes no heat.
- When a rack is refused cooling, each cooler that's recorded as the cause is full. Turning that
  record into a weakness is only tested.
- A failed component darkens every feed whose only ways to a source pass through it. A battery that
  has charge counts as a source.
- At any instant, a rack counts as protected only if it was given all of its watts and as much
  cooling, and a cooler counts only if it was given all of its own watts.
- For a given rate and time, a battery or a tank loses exactly what it supplies, and gains no more
  than it's given or can hold.
- A rack gets no grade for which a trial, of that grade or a lower one, reports an interruption, and
  no trial that a grade asks for is left out. It stops only at a grade where a trial does report one.

Only tested, by examples and by comparing random sites with a separate second-by-second model:
- that a load which fits is served, and in what order
- that each rack gets all the cooling that it can have without taking any from an earlier rack. The
  model works that out by trying every set of coolers as the bottleneck
- that shuffling a `cooled_by` list changes no grade
- what a trial reports: the blackouts' times, generator starts, the rates at which stores drain and
  recharge, and recording the first interruption
- turning names into a network, and matching each verdict to its rack

Reading JSON, the faults that a weakness names and the printed report are tested by examples. That
a weakness calls only full coolers overloaded is also tested on random halls. That a store is never
run past empty is checked on every step.
