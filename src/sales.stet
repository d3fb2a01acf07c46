// Answers orders for racks, by grading the site with each one in.
import json { Json }
import ./checking { check_site, level_of }
import ./grading { Verdict, grade_racks, grades_given }
import ./problem { BadOrder, Problem }
import ./site { Grade, Name, Names, Rack, Site, Watts }

// A rack to add at the end of the site's list or, with `change`, to replace the one of that name.
pub data Order {
  name: Name,
  watts: Watts,
  from: Names,
  cooled_by: Names,
  promised: Name,
  change: Bool = false,
}

pub data Answer {
  order: Text,
  accepted: Bool,
  blocked_by: List<Verdict>,  // as graded with the order in, and in the site's order
  offer_watts: Watts?,        // fewer watts, at the grade that was ordered
  offer_grade: Text?,         // a lower grade, at the watts that were ordered
}

pub data Decisions {
  answers: List<Answer>,
  verdicts: List<Verdict>,  // for the site with all the accepted orders in
}

pub Order is Json
pub Answer is Json { writes_null = true }
pub Decisions is Json

// Refuses unknown fields, as a site does.
pub fn Order.list_from_json(source: [u8]) -> List<Order> fails json.Error {
  json.decode_strict<List<Order>>(source)
}

// The site's verdicts, or none if grading it fails, panics or never ends.
pub spec fn verdicts_of(site: Site) -> List<Verdict>? {
  if grade_racks(site) returns _ and grade_racks(site) returns verdicts {
    some(verdicts)
  } else {
    none
  }
}

// The site with the order in, if there's a place for it.
pub spec fn site_with(site: Site, order: Order) -> Site? {
  if place(site, order) returns _ and place(site, order) returns placed {
    some(placed)
  } else {
    none
  }
}

// The site with the orders that these answers accept, which may be just the first few answers.
pub spec fn site_after(site: Site, orders: [Order], answers: [Answer]) -> Site {
  last = answers.last() else return site
  before = site_after(site, orders, answers[..answers.size - 1])
  order = orders.get(answers.size - 1) else return before
  if last.accepted { site_with(before, order) else before } else { before }
}

pub spec fn is_below_promise(grades: [Grade], verdict: Verdict) -> Bool {
  grades_given(grades, verdict) <= level_of(grades, verdict.promised)
}

pub spec fn is_lower(grades: [Grade], verdict: Verdict, had: Verdict?) -> Bool {
  had is some(earlier) and grades_given(grades, verdict) < grades_given(grades, earlier)
}

// Those of the `later` verdicts that block the order, given the `earlier` ones from just before it.
pub spec fn blocking(
  grades: [Grade],
  order: Text,
  earlier: [Verdict],
  later: [Verdict],
) -> [Verdict] {
  last = later.last() else return []
  blocks = is_below_promise(grades, last)
    and (last.rack == order or is_lower(grades, last, earlier.get(later.size - 1)))
  blocking(grades, order, earlier, later[..later.size - 1]) + if blocks { [last] } else { [] }
}

// What blocks the order on this site, or none if the site can't be graded with it or without it.
pub spec fn blockers_on(site: Site, order: Order) -> [Verdict]? {
  earlier = try verdicts_of(site)
  later = try verdicts_of(try site_with(site, order))
  some(blocking(site.grades, order.name, earlier, later))
}

pub spec fn is_accepted(site: Site, order: Order) -> Bool {
  blockers_on(site, order) is some(found) and found.is_empty()
}

pub spec fn is_refused(site: Site, order: Order) -> Bool {
  blockers_on(site, order) is some(found) and not found.is_empty()
}

pub spec fn is_watts_offer(site: Site, order: Order, offer: Watts?) -> Bool {
  match offer {
    none => order.watts <= 1 or is_refused(site, Order { ..order, watts: 1 })
    some(watts) => 1 <= watts < order.watts
      and is_accepted(site, Order { ..order, watts })
      and is_refused(site, Order { ..order, watts: watts + 1 })
      and is_accepted(site, Order { ..order, watts: 1 })
  }
}

// Whether the order is refused at each grade from `lowest` up to the one below its promise.
pub spec fn is_refused_from(site: Site, order: Order, lowest: Int) -> Bool {
  every level, grade in site.grades {
    if lowest <= level < level_of(site.grades, order.promised) {
      is_refused(site, Order { ..order, promised: grade.name })
    }
  }
}

pub spec fn is_grade_offer(site: Site, order: Order, offer: Text?) -> Bool {
  match offer {
    none => is_refused_from(site, order, 0)
    some(name) => any level, grade in site.grades {
      grade.name == name
        and level < level_of(site.grades, order.promised)
        and is_accepted(site, Order { ..order, promised: grade.name })
        and is_refused_from(site, order, level + 1)
    }
  }
}

pub spec fn is_answer(site: Site, order: Order, answer: Answer) -> Bool {
  answer.order == order.name
    and blockers_on(site, order) is some(found)
    and answer.blocked_by == found
    and answer.accepted == found.is_empty()
    and if answer.accepted {
      answer.offer_watts is none and answer.offer_grade is none
    } else {
      is_watts_offer(site, order, answer.offer_watts)
        and is_grade_offer(site, order, answer.offer_grade)
    }
}

// Whether one of the verdicts gives the order's rack the grade that it promises, or a higher one.
pub spec fn is_honored(grades: [Grade], order: Order, verdicts: [Verdict]) -> Bool {
  any verdict in verdicts {
    verdict.rack == order.name
      and verdict.promised == order.promised
      and not is_below_promise(grades, verdict)
  }
}

// Whether the rack at this position has the same promise, and isn't both below it and lower.
pub spec fn is_unharmed(grades: [Grade], at: Size, had: Verdict, verdicts: [Verdict]) -> Bool {
  verdicts.get(at) is some(now)
    and now.rack == had.rack
    and now.promised == had.promised
    and grades_given(grades, now)
      >= min(grades_given(grades, had), level_of(grades, had.promised) + 1)
}

// Decides the orders as they're listed. Each is tried on the site with those accepted before it.
pub fn answer_orders(site: Site, orders: [Order]) -> Decisions {
  claim if succeeds {
    result.answers.size == orders.size and every at, answer in result.answers {
      is_answer(site_after(site, orders, result.answers[..at]), orders[at], answer)
    }
  }

  claim if succeeds {
    verdicts_of(site_after(site, orders, result.answers)) == result.verdicts
  }

  // With all the accepted orders in, each has its promised grade.
  claim if succeeds {
    every at, answer in result.answers {
      if answer.accepted { is_honored(site.grades, orders[at], result.verdicts) }
    }
  }

  // No other rack is both below its promise and lower than it began.
  claim if succeeds {
    verdicts_of(site) is some(first) and every at, had in first {
      result.answers.any(it => it.accepted and it.order == had.rack)
        or is_unharmed(site.grades, at, had, result.verdicts)
    }
  }

  var current = Graded.new(site), answers = List<Answer>()
  spec first = current.verdicts
  check_orders(site, orders)
  for at, order in orders {
    invariant answers.size == at and current.site == site_after(site, orders, answers)

    // Each earlier answer stays true of the site that it was given for.
    invariant every done, it in answers {
      is_answer(site_after(site, orders, answers[..done]), orders[done], it)
    }

    invariant current.site.grades == site.grades
    invariant every done, it in answers {
      if it.accepted { is_honored(site.grades, orders[done], current.verdicts) }
    }

    // No accepted order harms a rack, so neither do all of them together.
    invariant every rack, had in first {
      answers.any(it => it.accepted and it.order == had.rack)
        or is_unharmed(site.grades, rack, had, current.verdicts)
    }

    tried = current.with_order(order)
    answer = answer_to(order, current, tried)
    if answer.accepted { current = tried }
    answers.push(answer)
  }

  Decisions { answers, verdicts: current.verdicts }
}

fn answer_to(order: Order, before: Graded, after: Graded) -> Answer {
  proved require site_with(before.site, order) == after.site
  claim if succeeds { is_answer(before.site, order, result) }
  claim if succeeds and result.accepted { does_no_harm(order, before, after) }

  blocked_by = blockers(before, after, order)
  accepted = blocked_by.is_empty()
  Answer {
    order: order.name,
    accepted,
    blocked_by,
    offer_watts: if accepted { none } else { fewer_watts(before, order) },
    offer_grade: if accepted { none } else { lower_grade(before, order) },
  }
}

// For a refused order, a smaller figure that's accepted while one watt more isn't. Loads are shed,
// so there may be several. Closing in from both sides finds one of them, and not always the
// largest.
fn fewer_watts(current: Graded, order: Order) -> Watts? {
  proved require is_refused(current.site, order)
  claim if succeeds { is_watts_offer(current.site, order, result) }

  if order.watts <= 1 or not current.accepts(Order { ..order, watts: 1 }) { return none }

  var accepted: Watts = 1, refused = order.watts
  while refused - accepted > 1 {
    invariant 1 <= accepted < refused <= order.watts
    invariant is_accepted(current.site, Order { ..order, watts: accepted })
    invariant is_refused(current.site, Order { ..order, watts: refused })
    decreases refused - accepted

    // Each try grades the whole site. Halving a terawatt would waste 20 of them above a megawatt.
    watts = min((accepted + refused) / 2, accepted * 1000)
    if current.accepts(Order { ..order, watts }) { accepted = watts } else { refused = watts }
  }

  accepted
}

// The highest grade below the order's promise at which it's accepted. Each has to be tried, since a
// promise also decides which racks are served first.
fn lower_grade(current: Graded, order: Order) -> Text? {
  claim if succeeds { is_grade_offer(current.site, order, result) }

  grades = current.site.grades
  for level in reverse 0..position_of(grades, order.promised) {
    invariant is_refused_from(current.site, order, level)

    promised = grades[level].name
    if current.accepts(Order { ..order, promised }) { return promised }
  }

  none
}

// Names differ, so whether an order is valid doesn't depend on which others are accepted.
fn check_orders(site: Site, orders: [Order]) {
  claim if succeeds { orders.all_distinct(order => order.name) }

  var names = Set<Text>()
  for at, order in orders {
    invariant orders[..at].all_distinct(it => it.name)
    invariant every earlier in orders[..at] { names.has(earlier.name) }

    if names.has(order.name) { fail BadOrder.repeated(order.name) }
    names.add(order.name)
    _ = check_site(place(copy site, order)) catch Problem(problem) {
      fail BadOrder.invalid(order.name, problem)
    }
  }
}

// A site and its verdicts, which are kept since grading is slow.
type Graded { site: Site, verdicts: List<Verdict> }
  claim verdicts_of(@site) == @verdicts

fn Graded.new(take site: Site) -> Graded { Graded { verdicts: grade_racks(site), site } }

fn Graded.with_order(self, order: Order) -> Graded { Graded.new(place(@site, order)) }

fn Graded.accepts(self, order: Order) -> Bool {
  claim if succeeds {
    if result { is_accepted(@site, order) } else { is_refused(@site, order) }
  }

  blockers(self, @with_order(order), order).is_empty()
}

// Whether the order's rack is at the end of the list or, for a change, in the place of a rack of
// that name, and nothing else differs.
spec fn is_placed(before: Site, order: Order, after: Site) -> Bool {
  after == Site { ..before, racks: after.racks }
    and after.racks.size == before.racks.size + if order.change { 0 } else { 1 }
    and any own, rack in after.racks {
      is_rack_of(order, rack)
        and (if order.change {
          before.racks[own].name == order.name
        } else {
          own == before.racks.size
        })
        and every at, had in before.racks { at == own or after.racks[at] == had }
    }
}

spec fn is_rack_of(order: Order, rack: Rack) -> Bool {
  rack.name == order.name
    and rack.watts == order.watts
    and rack.from == order.from
    and rack.cooled_by == order.cooled_by
    and rack.promised == order.promised
}

// Returns the site with the order in. Every other rack keeps its position.
fn place(take site: Site, order: Order) -> Site {
  claim if succeeds { is_placed(old site, order, result) }

  rack = Rack {
    name: order.name,
    watts: order.watts,
    from: order.from,
    cooled_by: order.cooled_by,
    promised: order.promised,
  }

  if order.change {
    at = site.racks.find_where(it => it.name == order.name)
      else fail BadOrder.nothing_to_change(order.name)
    site.racks[at] = rack
  } else {
    site.racks.push(rack)
  }

  site
}

spec fn does_no_harm(order: Order, before: Graded, after: Graded) -> Bool {
  grades = before.site.grades
  after.site.grades == grades
    and is_honored(grades, order, after.verdicts)
    and every at, had in before.verdicts {
      had.rack == order.name or is_unharmed(grades, at, had, after.verdicts)
    }
}

// The racks that block an order, given the site without it and with it.
fn blockers(before: Graded, after: Graded, order: Order) -> List<Verdict> {
  proved require site_with(before.site, order) == after.site
  claim blockers_on(before.site, order) is some(all) and result == all
  claim if result.is_empty() { does_no_harm(order, before, after) }

  grades = before.site.grades
  prove after.site.grades == grades
  prove every verdict in after.verdicts {
    verdict.promise_kept == not is_below_promise(grades, verdict)
  }

  var found = List<Verdict>()
  for at, verdict in after.verdicts {
    invariant found == blocking(grades, order.name, before.verdicts, after.verdicts[..at])
    invariant if found.is_empty() {
      every done, it in after.verdicts[..at] {
        it.promise_kept
          or (it.rack != order.name and not is_lower(grades, it, before.verdicts.get(done)))
      }
    }

    if verdict.promise_kept { continue }
    if verdict.rack == order.name or height(grades, verdict) < height(grades, before.verdicts[at]) {
      found.push(verdict)
    }
  }

  found
}

// How many grades a rack has earned, which is 0 for no grade.
fn height(grades: [Grade], verdict: Verdict) -> Size {
  claim result == grades_given(grades, verdict)

  if verdict.grade is some(name) { position_of(grades, name) + 1 } else { 0 }
}

fn position_of(grades: [Grade], name: Str) -> Size {
  claim result == level_of(grades, name) < grades.size

  grades.find_where(grade => grade.name == name) else panic("grading has checked this name")
}
