# Reviews

## 2027-01-09, at b647eee (after sharing switches)
One bug, in speed. I found no answer that breaks the written rules, and no panic.

### What I tried
- 5,000 random sites with nested sharing switches, generators and blackouts, against a model of my own
  that follows each watt and each second. Every grade agreed, and so did each weakness's trial and
  second. Each had one large cooler, so these didn't try moving heat.
- 20,000 more with figures of up to 7 × 10^11 W, for panics and stalls. None took 0.1 s.
- 3,000 without sharing, against the program from before that ticket. The output was the same.
- 1,800 orders and changes on sharing sites, with each answer and offer checked by grading again.
- `share` from another project, through the library.
- Input that's empty, cut short, doubled, deeply nested or the program's own output. Repeated keys, a
  byte order mark, fractions, control characters in names, and a schedule of 10^9 minutes.
- 2,000-rack weeks with 1 to 20 modules to a UPS, shared generators, and stores that run out.

### Bug: a 2,000-rack week takes minutes if shared modules run empty
**Input.** The campus of test/sharing.py, except that five of its ten halls have no generators, so their
batteries run out in each blackout. No rack has a battery of its own. Run this from the project's top
with `python3 -B`, and give its output to tmp/main:

```python
import json, sys; sys.path.insert(0, "test")
import campus, sharing
site = campus.campus(halls=10, days=7)
del site["generators"][:10]
for ats in site["switches"][:10]: ats["from"] = ["substation"]
sharing.MODULES = 4
print(json.dumps(sharing.with_modules(site)))
```

**Right answer.** The report in seconds. NOTES.md says "A week with 2,000 racks is graded in seconds",
and allows minutes only with a battery in each rack. README.md gives 8 to 11 seconds for 4 modules and
30 for 10. Batteries that run out are what the program is there to find.

**What it did.** It printed `promises kept: 995 of 2000` each time, after:

| `MODULES` | As given | With `"share": false` |
|-|-|-|
| 1 | 2 s | |
| 4 | **146 s** | 8 s |
| 10 | **671 s** | 24 s |

With all its generators, the 4-module campus took 6 s on the same machine. It took 85 s if nine halls
had a tenth of their fuel. Promising only bronze in the halls with no generators still took 146 s.

### For the owner to decide
Each of these follows a rule in NOTES.md or README.md, but could hurt a user. I ran each one.

**New with sharing**
1. **A module's own generator may never start.** `bus` shares from [ua, ub], each of 100 kW and 25 kWh.
   ua is from a transfer switch [a, ga], and ub from [b, gb]. Both generators are large, and start in
   10 s. The rack is 150 kW. If grid feed b alone is blacked out from minute 60 for 110, gb is never
   started, since ua is listed ahead and has grid power. ub drains, and the rack loses power at
   01:20:00, with no mention of gb. It survives if `bus` lists [ub, ua], or if *both* feeds are blacked
   out. That's the settled rule that a parallel switch starts no generator to help a live feed, but a
   real transfer switch would start gb. Should an input of a sharing switch call its own generator?
2. **Identical modules can be empty at very different times,** against the plain words of rule 16. Take
   the sharing ticket's site with a 195 kW grid, 50 kW chargers, and a second blackout from minute 290
   for 40, in a schedule of 600. u1 takes all of the recharge. The rack loses power at 05:00:00 with u2
   and u3 empty and 90 kWh left in u1, and gets bronze. With *smaller* chargers of 15 kW, it gets
   silver. This is the second open question in NOTES.md, and it does cost a grade.
3. **A module that's too small for its share doesn't trip.** Modules of 100 kW and 20 kW carry a 120 kW
   rack. This is the first open question, and may flatter a grade.

**Older rules that can give too low a grade, or lose a sale**

4. A rack of 10 kW with cords on feeds of 4 kW and 7 kW gets no grade, since cords draw equally.
5. Feeds a and b have 5 kW each. A 5 kW rack is on a parallel switch from [a, b], and a second is on a.
   The second gets no grade, unless the switch lists [b, a].
6. In 6 of 1,356 refused orders, a larger figure than any offered would have been accepted. One was
   offered no watts at all, though 3 to 6 of its 7 W would have been accepted.

**Older rules that can flatter a grade** (all settled by the owner)

7. With two 10 kW feeds and a 6 kW gold rack, a 6 kW bronze order is accepted. If a feed fails, the gold
   rack survives only by shedding the other.
8. A rack whose battery bridges one generator start passes feed failures during a blackout. It goes dark
   if that feed is lost a minute after the blackout ends.
9. The sharing ticket's rack gets silver for a day with one blackout, and bronze if that day repeats.
10. If the grade below lists `generator`, and gold has blackouts and lists only `feed`, a rack with one
    generator and no battery gets gold. A rack also passes blackouts that name only a feed it doesn't use.

## 2027-01-09, at 355ef07 (second review of the same code)
Three bugs in speed, none of which needs a sharing switch, and two small ones in error messages. I found
no wrong grade and no panic. The code hasn't changed since the review above, so its bug is still open.

### What I tried
- 20,000 random sites with 2 to 7 tight coolers and chains of chillers, as well as switches of each kind,
  generators and batteries, against a new model that follows each watt and each second. Every grade
  agreed, and so did each weakness's trial, second and need. About 34,000 weaknesses were in cooling.
- Each of those weaknesses named a fault, and each fault was true in that second. I didn't check
  `overloaded`, or that the list is complete.
- The same sites with their feeds, switches, generators and `cooled_by` lists shuffled, and their
  blackouts doubled and cut into minutes. No grade changed.
- 2,000-rack weeks of other shapes, and orders on them. A mesh of 200 air handlers and 12 chillers took 3 s.
- Damaged and oddly encoded order files, odd arguments, links, pipes, closed streams and a full disk.
- Weaknesses, errors and an empty site, through the library from another project.

### Bugs
Times are processor seconds. Run the scripts from the project's top with `python3 -B`. For bugs 1 and 3,
give this one the calls as its argument, and its output to tmp/main:

```python
import json, sys; sys.path.insert(0, "test")
import campus, sharing
site = campus.campus(halls=10, days=7)

def staggered():  # each side of each hall has its own grid connection and blackout times
    del site["feeds"][0]
    site["schedule"]["blackouts"] = []
    for at, ats in enumerate(site["switches"]):
        grid = ats["from"][0] = f"grid-{at}"
        site["feeds"].append({"name": grid, "watts": 3_000_000})
        site["schedule"]["blackouts"] += [
            {"start_minute": n * 480 + (at + n * 3) % 8 * 30, "minutes": 150, "feeds": [grid]}
            for n in range(21)]

def strips():  # a power strip on each of a rack's cords
    for rack in site["racks"]:
        new = [{"name": f"{rack['name']}-{it}", "watts": 7000, "from": it} for it in rack["from"]]
        site["feeds"] += new
        rack["from"] = [strip["name"] for strip in new]

def row_batteries():  # a UPS for each side of each row, and racks of 2 to 5 kW
    for at, rack in enumerate(site["racks"]): rack["watts"] = 2000 + at * 7919 % 2999
    for board in site["feeds"][1:]:
        ups = {"name": board["name"] + "-ups", "from": board["from"].replace("ups", "ats"),
               "watts": 100_000, "watt_hours": 20_000, "charge_watts": 10_000}
        site["batteries"].append(ups)
        board["from"] = ups["name"]

def small_tanks():  # in nine of the ten halls
    for gen in site["generators"][2:]: gen["fuel_watt_hours"] = 5_000_000

exec(sys.argv[1])
print(json.dumps(site))
```

#### 1. A 2,000-rack week takes minutes with no battery in any rack
**Right answer.** The report in seconds. NOTES.md says "A week with 2,000 racks is graded in seconds",
and allows minutes only with a battery in each rack. Blackouts by area, power strips and a UPS for each
row are all ordinary. README.md says that many components are slower, but not that a schedule can be.

**What it did.** Each run ended with a report, after:

| Calls | Time |
|-|-|
| `pass` | 0.7 s |
| `staggered()` | 15 s |
| `strips()` | 28 s |
| `staggered(); strips()` | **421 s** |
| `staggered(); sharing.with_modules(site)` | **95 s** |
| `row_batteries()` | 2 s |
| `small_tanks()` | 4 s |
| `row_batteries(); small_tanks()` | **84 s** |

Unlike the earlier bug, the staggered sites have all their generators, and keep 1,990 promises of 2,000.

#### 2. An order takes over two minutes where the site is graded in 0.04 s with it in
**Input.** Ten halls run out of fuel during the week. The order is for a new, empty hall that doesn't,
and asks for more than its boards carry.

```python
import json, sys; sys.path.insert(0, "test")
import campus
site = campus.campus(halls=11, days=7)
for at, gen in enumerate(site["generators"][:20]): gen["fuel_watt_hours"] = 2_000_000 + at * 700_000
order = dict(site["racks"][-1], watts=250_000)
del site["racks"][1999:]
json.dump(site, open("tmp/site.json", "w"))
json.dump([order], open("tmp/order.json", "w"))
json.dump(dict(site, racks=site["racks"] + [order]), open("tmp/with_order.json", "w"))
```

**Right answer.** NOTES.md says "Where a 2,000-rack week is graded in a second with an order in, that
order is answered in well under a minute", and TICKET.md confirms that this is the measure.

**What it did.** `tmp/main tmp/with_order.json` took 0.04 s. `tmp/main --orders tmp/order.json
tmp/site.json` took **123 and 133 s** in two runs, to refuse it and offer 100,000 W. With that offer in,
a grading takes 12 s.

#### 3. A week with a battery in each rack takes over an hour if half of the halls have no generators
**Input.** These calls, as one argument:

```python
campus.with_rack_batteries(site, spread=10); del site["generators"][:10]
for ats in site["switches"][:10]: ats["from"] = ["substation"]
```

**Right answer.** Minutes at most, which is what NOTES.md allows for such a week. README.md warns that
batteries which run out are "far slower", but its only figure for that is a minute for 200 racks.

**What it did.** It had printed nothing when I stopped it after **65 minutes.** The same shape took 138 s
for 400 racks, and 574 s for 800.

#### 4. An order with a repeated field isn't named
**Input.** examples/orders.json, with `"watts": 7000, "watts": 1` in bank-3.

**Right answer.** A message that names bank-3. NOTES.md says that if an order can't be read, "the
message names it too, if it has a name".

**What it did.** It exited with 2 and said `can't read the orders: line 3: "[1].watts": appears twice`.

#### 5. A bad order can be reported before a bad site
**Input.** examples/midrand.json with pdu-1 from `"nope"`, and examples/orders.json with bank-3 at -1 W.

**Right answer.** The site's problem. NOTES.md says "A bad site is reported before any bad order". If
that's meant only for orders that can be read, it should say so.

**What it did.** It exited with 2, and reported only bank-3's watts.

### For the owner to decide
These are in addition to the ten above. I ran each one, and none breaks a written rule. A blackout here
lasts an hour.

**Can flatter a grade, or oversell**

11. **A generator idles for free, so one small load can hide its start time.** A 10 kW rack with no
    battery is on a transfer switch from [grid, gen], and gen takes 30 s to start. It fails the blackout.
    Add a 1 W rack wired straight to gen, and it passes, since gen now runs all day on 1 W of fuel.
    README.md's list of rules that flatter a grade doesn't have this one.
12. **An order can take all the power of a rack that has no grade.** A 6 kW rack on a 10 kW feed has
    its power, but is 1 W short of cooling. A 10 kW order with a higher promise is accepted on that feed,
    with exit code 0. The old rack now has no power at all, but its grade is no lower, so it doesn't block.
13. **A shed rack drains no battery.** A 5 kW rack shares a 10 kW, 6 kWh UPS with a rack that's promised
    less. It fails the blackout if the other draws 5 kW, and passes if the other draws 6 kW.
14. **A short schedule lets a battery stand in for a second feed.** A 10 kW rack with one feed and a
    1 kWh UPS gets a grade for feed failures if the schedule is 5 minutes long.

**Can give too low a grade**

15. **Adding a generator can lose a grade.** A 10 kW rack on a 20 kWh UPS passes the blackout. Put a 9 kW
    generator behind the UPS, and the rack goes dark 10 s in, as the generator starts, with the battery
    nearly full. A battery doesn't top up a live input.
16. **A rack that can't be cooled keeps the cooler.** With a 10 kW cooler, an 11 kW rack gets no grade,
    and neither does a 1 kW rack that's listed after it.
17. **A cooler that no rack uses still comes first.** A 10 kW feed has a 7 kW rack, its 2 kW cooler and
    an unused 2 kW cooler. The rack gets no grade.

**The command**

18. If `--orders` is given twice, the first file is ignored with no warning. With examples/orders.json
    and then an empty list, it prints `orders accepted: 0 of 0` and exits with 0.
