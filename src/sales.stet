// Answers orders for racks, by grading the site with each one in.
import json { Json }
import ./grading { Verdict, grade_racks, study_of }
import ./problem { BadOrder, Problem }
import ./site { Grade, Name, Names, Rack, Site, Watts }

// A rack to add at the end of the site's list or, with `change`, to replace the one of that name.
pub data Order {
  name: Name,
  watts: Watts,
  from: Names,
  cooled_by: Names,
  promised: Name,
  change: Bool = false,
}

pub data Answer {
  order: Text,
  accepted: Bool,
  blocked_by: List<Verdict>,  // as graded with the order in, and in the site's order
  offer_watts: Watts?,        // fewer watts, at the grade that was ordered
  offer_grade: Text?,         // a lower grade, at the watts that were ordered
}

pub data Decisions {
  answers: List<Answer>,
  verdicts: List<Verdict>,  // for the site with all the accepted orders in
}

pub Order is Json
pub Answer is Json { writes_null = true }
pub Decisions is Json

// Refuses unknown fields, as a site does.
pub fn Order.list_from_json(source: [u8]) -> List<Order> fails json.Error {
  json.decode_strict<List<Order>>(source)
}

// Decides the orders as they're listed. Each is tried on the site with those accepted before it.
pub fn answer_orders(site: Site, orders: [Order]) -> Decisions {
  var current = Graded.new(site), answers = List<Answer>()
  check_orders(site, orders)
  for order in orders {
    tried = current.with_order(order)
    answer = answer_to(order, current, tried)
    if answer.accepted { current = tried }
    answers.push(answer)
  }

  Decisions { answers, verdicts: current.verdicts }
}

fn answer_to(order: Order, before: Graded, after: Graded) -> Answer {
  blocked_by = blockers(before, after, order.name)
  accepted = blocked_by.is_empty()
  Answer {
    order: order.name,
    accepted,
    blocked_by,
    offer_watts: if accepted { none } else { fewer_watts(before, order) },
    offer_grade: if accepted { none } else { lower_grade(before, order) },
  }
}

// For a refused order, a smaller figure that's accepted while one watt more isn't. Loads are shed,
// so there may be several. Closing in from both sides finds one of them, and not always the
// largest.
fn fewer_watts(current: Graded, order: Order) -> Watts? {
  if order.watts <= 1 or not current.accepts(Order { ..order, watts: 1 }) { return none }

  var accepted: Watts = 1, refused = order.watts
  while refused - accepted > 1 {
    // Each try grades the whole site. Halving a terawatt would waste 20 of them above a megawatt.
    watts = min((accepted + refused) / 2, accepted * 1000)
    if current.accepts(Order { ..order, watts }) { accepted = watts } else { refused = watts }
  }

  accepted
}

// The highest grade below the order's promise at which it's accepted. Each has to be tried, since a
// promise also decides which racks are served first.
fn lower_grade(current: Graded, order: Order) -> Text? {
  grades = current.site.grades
  for level in reverse 0..position_of(grades, order.promised) {
    promised = grades[level].name
    if current.accepts(Order { ..order, promised }) { return promised }
  }

  none
}

// Names differ, so whether an order is valid doesn't depend on which others are accepted.
fn check_orders(site: Site, orders: [Order]) {
  var names = Set<Text>()
  for order in orders {
    if names.has(order.name) { fail BadOrder.repeated(order.name) }
    names.add(order.name)
    _ = study_of(place(copy site, order)) catch Problem(problem) {
      fail BadOrder.invalid(order.name, problem)
    }
  }
}

// A site and its verdicts, which are kept since grading is slow.
type Graded { site: Site, verdicts: List<Verdict> }

fn Graded.new(take site: Site) -> Graded { Graded { verdicts: grade_racks(site), site } }

fn Graded.with_order(self, order: Order) -> Graded { Graded.new(place(@site, order)) }

fn Graded.accepts(self, order: Order) -> Bool {
  blockers(self, @with_order(order), order.name).is_empty()
}

// Returns the site with the order in. Every other rack keeps its position.
fn place(take site: Site, order: Order) -> Site {
  rack = Rack {
    name: order.name,
    watts: order.watts,
    from: order.from,
    cooled_by: order.cooled_by,
    promised: order.promised,
  }

  if order.change {
    at = site.racks.find_where(it => it.name == order.name)
      else fail BadOrder.nothing_to_change(order.name)
    site.racks[at] = rack
  } else {
    site.racks.push(rack)
  }

  site
}

// The racks that block an order, given the site without it and with it.
fn blockers(before: Graded, after: Graded, order: Str) -> List<Verdict> {
  grades = before.site.grades
  var found = List<Verdict>()
  for at, verdict in after.verdicts {
    if verdict.promise_kept { continue }
    if verdict.rack == order or height(grades, verdict) < height(grades, before.verdicts[at]) {
      found.push(verdict)
    }
  }

  found
}

// How many grades a rack has earned, which is 0 for no grade.
fn height(grades: [Grade], verdict: Verdict) -> Size {
  if verdict.grade is some(name) { position_of(grades, name) + 1 } else { 0 }
}

fn position_of(grades: [Grade], name: Str) -> Size {
  grades.find_where(grade => grade.name == name) else panic("grading has checked this name")
}
