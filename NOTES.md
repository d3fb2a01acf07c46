# Notes

## Rules that must always hold
1. Spare capacity is never promised twice: no component carries more power or heat than its rating.
   A cooler takes no heat while it has no power, and none from a rack that isn't connected to it.
2. Two feeds that share an upstream component never count as independent of it.
3. A rack is protected only while it has all of its watts, and its cooling also has power.
4. A battery or a fuel tank never gives energy that it doesn't hold, and a battery gets back only
   what there was time and spare power to recharge.
5. A rack gets a grade only if it survives every trial that this grade and those below it ask for,
   and it gets the highest such grade.
6. A rack below the top grade is told a real weakness: a trial of the next grade that it fails.
7. A rack is never failed for cooling that it could have had without taking any from an earlier rack.
8. The order of a `cooled_by` list never changes a grade.
9. A generator runs just when it has been needed, with no break, for its whole start time, unless it
   has failed or is out of fuel. A waiting backup isn't needed.
10. A sharing switch never holds back the generators of an input that has a grid connection behind it.
11. No rack gets a grade that asks for blackouts from a schedule that has none.
12. With all the accepted orders in, each has its promised grade, and no other rack is both below its
    promise and lower than it began.
13. An order is refused only if a rack really blocks it.
14. Every offer, ordered in that order's place, would be accepted.
15. Identical batteries that feed only one sharing switch recharge together and run down together,
    apart from odd watts.

## Other rules
These are the rules that neither SPEC.md nor README.md gives.

### Power
- A load gets all of its power or none. It draws equally on its live cords, with odd watts on the
  first. A cord that can't carry its share is dropped, and the others take over.
- Coolers get their power in the order listed, and each draws its full watts whenever it can. A rack
  draws its power even if it can't be fully cooled, and again as soon as it can after an interruption.
- A rack or a cooler of 0 watts still needs a live cord, and such a rack still needs a live cooler.
- An input that's live but too small gets no help. A transfer switch doesn't change over, and a battery
  doesn't top it up.
- Power isn't moved to make room at any parallel switch, so list a spare that others share last.
- A sharing switch divides all that a load sends through it as one amount, even if that comes by
  several cords or ways, and as if a watt at a time. Each watt goes to the input that has had the least
  of that load, of those with room all the way back to a source, and to the first of equals. So inputs
  behind one full component have equal parts of it, and a recharge that only partly fits is divided
  equally too.

### Generators
- A generator is needed when, on some way from a load, no input is waiting and none that's listed
  ahead has grid power, apart from rule 10. So a parallel switch otherwise starts no generator to help
  a grid feed that's too small. A generator stops once a whole second passes in which it isn't needed,
  and then needs its whole start time again.
- At a transfer switch, an input with no grid connection wired anywhere behind it waits while a
  generator can still supply an input listed ahead of it. That's one that hasn't failed, isn't out of
  fuel, and has a way to that input on which nothing has failed or is blacked out. It may still be
  starting, or be too small. The wait ends in the second that the last such generator is lost, so a
  running backup doesn't stop for one whose fuel wouldn't last that second. Waiting only decides which
  generators are called: if a waiting input has power anyway, the switch can use it.
- A generator burns fuel only for the watts that it supplies, and a tank isn't refilled. A tank of 0 Wh
  is already out of fuel on a normal day.

### Batteries and time
- Batteries recharge only from what the racks and coolers leave. A bank keeps its turn even if the
  battery that's listed first has failed or is full. A battery that feeds anything besides its sharing
  switch, even something with no load, is in no bank.
- Time passes in whole seconds. Stored energy that wouldn't last one more second is lost, and a battery
  takes its whole part of a recharge during the second in which it fills.

### Cooling
- The heat that a cooler sends on to its chillers may move to make room, wholly or partly, as a rack's
  heat may. A rack that can't be fully cooled takes as much cooling as it can, and keeps it against
  later racks.

### Weaknesses
- The weakness is the first trial of the next grade that the rack fails: nothing wrong, then
  blackouts, then each failure, then each failure during blackouts. Others may lie behind it.
- It doesn't name a generator that's only waiting, unless that one has failed or is out of fuel.
- It calls a cooler overloaded only if it's full. It names the first full cooler on each of the rack's
  own ways out, and not the coolers that an earlier rack's heat couldn't move to.

### Bad input
- A site is refused for an unknown field or name, a name that's used twice, a connection that's
  listed twice, a circle of supply, or a rack with no cooler.
- Blackouts may overlap and come in any order, but have to end within the schedule.
- If the schedule has no blackouts, the refusal names the first grade that asks for them, even one that
  no rack is promised. Any other problem is reported first.
- Watts and watt-hours go up to 10^12, and a schedule up to 10^9 minutes, so that sums can't overflow.
- A bad site is reported before any order that doesn't suit it, even if a change would mend it. Of
  several such orders, the first is named. Orders that can't be read may be reported before a bad site.
- Orders are read as strictly as a site. If one can't be read, the message names it too, if it has a
  name. A repeated field may be reported by its line and place alone.

### Orders
- A change can name only a rack of the site as it was given. A new rack can't take the name of a rack
  or of a component, but it can take a grade's. Even a refused order uses up its name.
- A changed rack is judged only by the order's promise, so it may end lower than it was. After a
  refused change, the old rack is like any other.

### Speed
- A week with 2,000 racks, in halls that are sections, is graded in seconds, unless each rack has a
  battery. Where such a week is graded in a second with an order in, that order is answered in well
  under a minute. README.md has to warn that a week with a battery in each rack, or a site that's one
  section, may take far longer.
