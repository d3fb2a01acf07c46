# Reviews

## 2027-01-09, at b647eee (after sharing switches)
One bug, in speed. I found no answer that breaks the written rules, and no panic.

### What I tried
- 5,000 random sites with nested sharing switches, generators and blackouts, against a model of my own
  that follows each watt and each second. Every grade agreed, and so did each weakness's trial and
  second. Each had one large cooler, so these didn't try moving heat.
- 20,000 more with figures of up to 7 × 10^11 W, for panics and stalls. None took 0.1 s.
- 3,000 without sharing, against the program from before that ticket. The output was the same.
- 1,800 orders and changes on sharing sites, with each answer and offer checked by grading again.
- `share` from another project, through the library.
- Input that's empty, cut short, doubled, deeply nested or the program's own output. Repeated keys, a
  byte order mark, fractions, control characters in names, and a schedule of 10^9 minutes.
- 2,000-rack weeks with 1 to 20 modules to a UPS, shared generators, and stores that run out.

### Bug: a 2,000-rack week takes minutes if shared modules run empty
**Input.** The campus of test/sharing.py, except that five of its ten halls have no generators, so their
batteries run out in each blackout. No rack has a battery of its own. Run this from the project's top
with `python3 -B`, and give its output to tmp/main:

```python
import json, sys; sys.path.insert(0, "test")
import campus, sharing
site = campus.campus(halls=10, days=7)
del site["generators"][:10]
for ats in site["switches"][:10]: ats["from"] = ["substation"]
sharing.MODULES = 4
print(json.dumps(sharing.with_modules(site)))
```

**Right answer.** The report in seconds. NOTES.md says "A week with 2,000 racks is graded in seconds",
and allows minutes only with a battery in each rack. README.md gives 8 to 11 seconds for 4 modules and
30 for 10. Batteries that run out are what the program is there to find.

**What it did.** It printed `promises kept: 995 of 2000` each time, after:

| `MODULES` | As given | With `"share": false` |
|-|-|-|
| 1 | 2 s | |
| 4 | **146 s** | 8 s |
| 10 | **671 s** | 24 s |

With all its generators, the 4-module campus took 6 s on the same machine. It took 85 s if nine halls
had a tenth of their fuel. Promising only bronze in the halls with no generators still took 146 s.

### For the owner to decide
Each of these follows a rule in NOTES.md or README.md, but could hurt a user. I ran each one.

**New with sharing**
1. **A module's own generator may never start.** `bus` shares from [ua, ub], each of 100 kW and 25 kWh.
   ua is from a transfer switch [a, ga], and ub from [b, gb]. Both generators are large, and start in
   10 s. The rack is 150 kW. If grid feed b alone is blacked out from minute 60 for 110, gb is never
   started, since ua is listed ahead and has grid power. ub drains, and the rack loses power at
   01:20:00, with no mention of gb. It survives if `bus` lists [ub, ua], or if *both* feeds are blacked
   out. That's the settled rule that a parallel switch starts no generator to help a live feed, but a
   real transfer switch would start gb. Should an input of a sharing switch call its own generator?
2. **Identical modules can be empty at very different times,** against the plain words of rule 16. Take
   the sharing ticket's site with a 195 kW grid, 50 kW chargers, and a second blackout from minute 290
   for 40, in a schedule of 600. u1 takes all of the recharge. The rack loses power at 05:00:00 with u2
   and u3 empty and 90 kWh left in u1, and gets bronze. With *smaller* chargers of 15 kW, it gets
   silver. This is the second open question in NOTES.md, and it does cost a grade.
3. **A module that's too small for its share doesn't trip.** Modules of 100 kW and 20 kW carry a 120 kW
   rack. This is the first open question, and may flatter a grade.

**Older rules that can give too low a grade, or lose a sale**

4. A rack of 10 kW with cords on feeds of 4 kW and 7 kW gets no grade, since cords draw equally.
5. Feeds a and b have 5 kW each. A 5 kW rack is on a parallel switch from [a, b], and a second is on a.
   The second gets no grade, unless the switch lists [b, a].
6. In 6 of 1,356 refused orders, a larger figure than any offered would have been accepted. One was
   offered no watts at all, though 3 to 6 of its 7 W would have been accepted.

**Older rules that can flatter a grade** (all settled by the owner)

7. With two 10 kW feeds and a 6 kW gold rack, a 6 kW bronze order is accepted. If a feed fails, the gold
   rack survives only by shedding the other.
8. A rack whose battery bridges one generator start passes feed failures during a blackout. It goes dark
   if that feed is lost a minute after the blackout ends.
9. The sharing ticket's rack gets silver for a day with one blackout, and bronze if that day repeats.
10. If the grade below lists `generator`, and gold has blackouts and lists only `feed`, a rack with one
    generator and no battery gets gold. A rack also passes blackouts that name only a feed it doesn't use.
