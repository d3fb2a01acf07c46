# Notes

## Open questions
The spec is a brief, so these are decisions for the owner to confirm. The first two can give a rack
a better grade than a stricter reading would.

1. **Can the site shed load?** We assume so. When capacity runs short, coolers come first, then the
   racks that were promised the most, and a load that doesn't fit is dropped. At a site that can't
   shed, a breaker would trip and take the other racks too. There, read any `overloaded` weakness as
   a threat to every rack behind that component.
2. **When does a component fail?** At the start of the schedule, and it isn't repaired. That gives
   the longest strain, but a failure timed for the moment when a battery is lowest isn't tried.
3. **What follows the schedule?** Nothing. Batteries and tanks start full, and the schedule doesn't
   repeat, so it has to be as long as the run of blackouts that the grade should cover.
4. **May cooling pause while a generator starts?** No. One second without cooling breaks a rack's
   protection, so its coolers need a battery too.

## Rules that must always hold
1. Spare capacity is never promised twice: no component carries more than its rating.
2. Two feeds that share an upstream component never count as independent of it.
3. A rack is protected only while it has all of its watts, and its cooling also has power.
4. A battery or a fuel tank never gives energy that it doesn't hold, and a battery gets back only
   what there was time and spare power to recharge.
5. A rack gets a grade only if it survives every case that this grade and those below it ask for,
   and it gets the highest such grade.
6. A rack below the top grade is told a real weakness: a case of the next grade that it fails.
