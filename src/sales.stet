// Answers orders for racks, by grading the site with each one in.
import json { Json }
import ./grading { Verdict, grade_racks, study_of }
import ./problem { BadOrder, Problem }
import ./site { Grade, Name, Names, Rack, Site, Watts }

// A rack to add at the end of the site's list or, with `change`, to replace the one of that name.
pub data Order {
  name: Name,
  watts: Watts,
  from: Names,
  cooled_by: Names,
  promised: Name,
  change: Bool = false,
}

pub data Answer {
  order: Text,
  accepted: Bool,
  blocked_by: List<Verdict>,  // as graded with the order in, and in the site's order
}

pub data Decisions {
  answers: List<Answer>,
  verdicts: List<Verdict>,  // for the site with all the accepted orders in
}

pub Answer is Json { writes_null = true }
pub Decisions is Json

// Decides the orders as they're listed. Each is tried on the site with those accepted before it.
pub fn answer_orders(site: Site, orders: [Order]) -> Decisions {
  var current = Graded.new(site), answers = List<Answer>()
  check_orders(site, orders)
  for order in orders {
    tried = current.with_order(order)
    blocked_by = blockers(current, tried, order.name)
    accepted = blocked_by.is_empty()
    answers.push(Answer { order: order.name, accepted, blocked_by })
    if accepted { current = tried }
  }

  Decisions { answers, verdicts: current.verdicts }
}

// Names differ, so whether an order is valid doesn't depend on which others are accepted.
fn check_orders(site: Site, orders: [Order]) {
  var names = Set<Text>()
  for order in orders {
    if names.has(order.name) { fail BadOrder.repeated(order.name) }
    names.add(order.name)
    _ = study_of(place(copy site, order)) catch Problem(problem) {
      fail BadOrder.invalid(order.name, problem)
    }
  }
}

// A site and its verdicts, which are kept since grading is slow.
type Graded { site: Site, verdicts: List<Verdict> }

fn Graded.new(take site: Site) -> Graded { Graded { verdicts: grade_racks(site), site } }

fn Graded.with_order(self, order: Order) -> Graded { Graded.new(place(@site, order)) }

// Returns the site with the order in. Every other rack keeps its position.
fn place(take site: Site, order: Order) -> Site {
  rack = Rack {
    name: order.name,
    watts: order.watts,
    from: order.from,
    cooled_by: order.cooled_by,
    promised: order.promised,
  }

  if order.change {
    at = site.racks.find_where(it => it.name == order.name)
      else fail BadOrder.nothing_to_change(order.name)
    site.racks[at] = rack
  } else {
    site.racks.push(rack)
  }

  site
}

// The racks that block an order, given the site without it and with it.
fn blockers(before: Graded, after: Graded, order: Str) -> List<Verdict> {
  grades = before.site.grades
  var found = List<Verdict>()
  for at, verdict in after.verdicts {
    if verdict.promise_kept { continue }
    if verdict.rack == order or height(grades, verdict) < height(grades, before.verdicts[at]) {
      found.push(verdict)
    }
  }

  found
}

// How many grades a rack has earned, which is 0 for no grade.
fn height(grades: [Grade], verdict: Verdict) -> Size {
  name = verdict.grade else return 0
  (grades.find_where(grade => grade.name == name) else panic("a verdict gives a listed grade")) + 1
}
