# Notes

## Open questions
- Is a site whose halls depend on each other "ordinary", so that its week has to take under a minute?
  That's one whose halls share generators, batteries or coolers, or a feed that they could fill between
  them. It's graded as one section, so it can still take minutes, and so can an order there. README.md
  has figures.

## Rules that must always hold
1. Spare capacity is never promised twice: no component carries more than its rating.
2. Two feeds that share an upstream component never count as independent of it.
3. A rack is protected only while it has all of its watts, and its cooling also has power.
4. A battery or a fuel tank never gives energy that it doesn't hold, and a battery gets back only
   what there was time and spare power to recharge.
5. A rack gets a grade only if it survives every case that this grade and those below it ask for,
   and it gets the highest such grade.
6. A rack below the top grade is told a real weakness: a case of the next grade that it fails.
7. No cooler takes more heat than its rating, or any while it has no power, and no rack is cooled by
   a cooler that it isn't connected to.
8. A rack is never failed for cooling that it could have had without taking any from an earlier rack.
9. The order of a `cooled_by` list never changes a grade.
10. No generator supplies power until it has been needed, with no break, for its whole start time. A
    waiting backup isn't needed.
11. A generator that has been needed for its whole start time does run, unless it has failed or is
    out of fuel.
12. No rack gets a grade that asks for blackouts from a schedule that has none.
13. With all the accepted orders in, each has its promised grade, and no other rack is both below its
    promise and lower than it began.
14. An order is refused only if a rack really blocks it.
15. Every offer, ordered in that order's place, would be accepted.
16. Identical batteries that feed only one sharing switch recharge together and run down together,
    apart from odd watts.
17. A site with no sharing switch gets the same answers as before there was sharing, as quickly.
18. A sharing switch never holds back the generators of an input that has a grid connection behind it.

## Other rules
- The site can shed load. When capacity runs short, a load that doesn't fit is dropped, and no
  breaker trips.
- A component fails at the start of the schedule, and isn't repaired.
- The schedule doesn't repeat, and batteries and tanks start full.
- Cooling has no grace period. One second without it breaks a rack's protection, even while a
  generator starts.
- Coolers get power first, in the order listed. Racks follow, from the highest promise down, and
  in the order listed between equals. Batteries recharge from what's left, in the order listed.
- A bank keeps its turn even if the battery that's listed first has failed or is full. A battery
  that feeds anything besides its sharing switch, even something with no load, is in no bank.
- A battery takes its whole part of a recharge during the second in which it fills.
- A load gets all of its power or none. It draws equally on its live cords, with odd watts on the
  first. A cord that can't carry its share is dropped, and the others take over.
- A parallel switch that doesn't share fills each input before the next. Two 1,000 W, 1,000 Wh
  batteries on one carry 1,500 W for 60 minutes, and not 80.
- Power isn't moved to make room at any parallel switch, so list a spare that others share last.
- A sharing switch divides all that a load sends through it as one amount, even if that comes by
  several cords or ways. So no input gets more than one of a load's odd watts.
- A load is divided as if a watt at a time. At a sharing switch, each watt goes to the input that has
  had the least of that load, of those with room all the way back to a source, and to the first of
  equals. So inputs behind one full component have equal parts of it, and a recharge that only partly
  fits is divided equally too.
- A parallel switch starts no generator to help a grid feed that's live but too small, except behind a
  sharing switch's input that has a grid connection of its own.
- Racks get cooling in the same order as power. A rack has its cooling if there's any way to share
  the heat among the working coolers that gives it all its watts, while every earlier rack keeps as
  many as it had. An earlier rack's heat may move, wholly or partly, to other coolers that it lists,
  and so may the heat that a cooler sends on to its chillers.
- A transfer switch changes over with no gap, and only when its input goes dark, not when it's full.
- A rack that can't be fully cooled still draws its power. It takes as much cooling as it can in that
  way, and keeps it against later racks. A rack that was interrupted draws again as soon as it can.
- A cooler draws its full watts whenever it can, and its own draw isn't counted as heat.
- A battery doesn't top up an input that's live but too small. It has no losses, so give net figures.
- A generator is needed when, on some way from a load, no input is waiting and none that's listed
  ahead has grid power. At a sharing switch, what's listed ahead doesn't count against an input with a
  grid connection wired anywhere behind it. A generator stops when it's no longer needed, and then needs
  its whole start time again. One that's needed on a normal day is already running when the schedule
  starts.
- At a transfer switch, an input with no grid connection wired anywhere behind it waits while a
  generator can still supply an input listed ahead of it. That's one that hasn't failed, isn't out of
  fuel, and has a way to that input on which nothing has failed or is blacked out. It may still be
  starting, or be too small. The wait ends in the second that the last such generator is lost.
- Waiting only decides which generators are called. If a waiting input has power anyway, from a
  battery or from a generator that's needed by another way, the switch can use it.
- A tank of 0 Wh is already out of fuel on a normal day.
- A wait that ends in the second that it began is no break, so a running backup doesn't stop for a
  generator whose fuel wouldn't last that second.
- A weakness doesn't name a generator that's only waiting. It does if that one has failed or is out
  of fuel.
- A generator burns fuel only for the watts that it supplies, and a tank isn't refilled.
- Time passes in whole seconds. Stored energy that wouldn't last one more second is lost.
- A rack or a cooler of 0 watts still needs a live cord, and such a rack still needs a live cooler.
- During the blackouts, a grade removes only the kinds that it lists itself, and not a lower grade's.
  So if silver lists `generator`, and gold has blackouts and lists only `feed`, gold doesn't ask a
  rack to survive losing its generator in a blackout.
- The weakness is the first trial of the next grade that the rack fails: nothing wrong, then
  blackouts, then each failure, then each failure during blackouts. Others may lie behind it.
- A weakness calls a cooler overloaded only if it's full. It names the first full cooler on each of
  the rack's own ways out, and not the coolers that an earlier rack's heat couldn't move to.
- Blackouts may overlap and come in any order, but have to end within the schedule.
- A site is refused for an unknown field or name, a name that's used twice, a connection that's
  listed twice, a circle of supply, or a rack with no cooler.
- A site is also refused if any grade asks for blackouts and the schedule has none, even a grade that
  no rack is promised. The message names the first such grade. Any other problem is reported first.
- Watts and watt-hours go up to 10^12, and a schedule up to 10^9 minutes, so that sums can't overflow.
- A week with 2,000 racks, in halls that are sections, is graded in seconds. With a battery in each rack
  it may take minutes, or over an hour if those batteries run out, and README.md has to say so.
- A change can name only a rack of the site as it was given, and only once. A new rack can't take the
  name of a rack or of a component, but it can take a grade's.
- An order that's refused still uses up its name, so no later order in the list can have it.
- A changed rack is judged only by the order's promise, so it may end lower than it was. After a
  refused change, the old rack is like any other.
- A bad site is reported before any order that doesn't suit it, even if a change would mend it. Of
  several such orders, the first is named. Orders that can't be read may be reported before a bad site.
- Orders are read as strictly as a site. If one can't be read, the message names it too, if it has a
  name. A repeated field may be reported by its line and place alone.
- Where a 2,000-rack week, in halls that are sections, is graded in a second with an order in, that
  order is answered in well under a minute.
