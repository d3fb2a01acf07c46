// Checks the answers to random orders against the rules under "Answering orders" in README.md. This
// works by name, and shares only the grading with the library, which grading.tests compares with a
// model of its own.
import random
import ./grading { Verdict, grade_racks }
import ./random_sites { random_hall, random_site }
import ./sales { Order, answer_orders }
import ./site { Rack, Site }

// New racks and changes, each connected like one of the site's racks and cooled like another.
fn random_orders(site: Site, seed: Int) -> List<Order> {
  var rng = random.new(-seed), orders = List<Order>()
  most_watts = (site.racks.map(rack => rack.watts).max() else 0) * 2
  for number in 0..rng.between(1, 4) {
    change = number < site.racks.size and rng.chance(0.4)
    orders.push(Order {
      name: if change { site.racks[number].name } else { "n{number}" },
      watts: rng.between(0, most_watts),
      from: site.racks[rng.below(site.racks.size)].from,
      cooled_by: site.racks[rng.below(site.racks.size)].cooled_by,
      promised: site.grades[rng.below(site.grades.size)].name,
      change,
    })
  }

  rng.shuffle(edit orders)
  orders
}

fn with_order_in(site: Site, order: Order) -> Site {
  Order { name, watts, from, cooled_by, promised, change } = order
  rack = Rack { name, watts, from, cooled_by, promised }
  racks = site.racks.map(it => if it.name == name { rack } else { it })
  Site { ..site, racks: if change { racks } else { racks + [rack] } }
}

fn is_below(site: Site, grade: Text?, other: Text?) -> Bool {
  var ladder: List<Text?> = [none]
  for it in site.grades { ladder.push(it.name) }
  (ladder.find(grade) else panic("no such grade"))
    < (ladder.find(other) else panic("no such grade"))
}

// Whether the rack is both below its promise and lower than it was.
fn is_harmed(site: Site, earlier: [Verdict], verdict: Verdict) -> Bool {
  is_below(site, verdict.grade, verdict.promised)
    and earlier.any(had => had.rack == verdict.rack and is_below(site, verdict.grade, had.grade))
}

fn blocking(site: Site, order: Order) -> List<Verdict> {
  earlier = grade_racks(site)
  grade_racks(with_order_in(site, order)).filter(verdict => if verdict.rack == order.name {
    is_below(site, verdict.grade, order.promised)
  } else {
    is_harmed(site, earlier, verdict)
  })
}

fn fits(site: Site, order: Order) -> Bool { blocking(site, order).is_empty() }

fn check_answers(first: Site, orders: [Order]) {
  decisions = answer_orders(first, orders)
  expect decisions.answers.map(it => it.order) == orders.map(it => Text(it.name))

  var site = first, sold = Map<Text, Text>()
  for at, answer in decisions.answers {
    order = orders[at]
    expect answer.blocked_by == blocking(site, order) and answer.accepted == fits(site, order)
    if answer.accepted {
      expect answer.offer_watts is none and answer.offer_grade is none
      site = with_order_in(site, order)
      sold[order.name] = order.promised
      continue
    }

    expect (answer.offer_watts is not none)
      == (order.watts > 1 and fits(site, Order { ..order, watts: 1 }))
    if answer.offer_watts is some(watts) {
      expect 1 <= watts < order.watts and not fits(site, Order { ..order, watts: watts + 1 })
      expect is_accepted_after(first, orders[..at], Order { ..order, watts })
    }

    lower = site.grades.filter(it => is_below(site, it.name, order.promised))
    best = lower.last_where(it => fits(site, Order { ..order, promised: it.name }))
    expect answer.offer_grade == best?.name
    if best is some(grade) {
      expect is_accepted_after(first, orders[..at], Order { ..order, promised: grade.name })
    }
  }

  expect decisions.verdicts == grade_racks(site)
  at_first = grade_racks(first)
  for verdict in decisions.verdicts {
    match sold.get(verdict.rack) {
      some(promised) => expect not is_below(site, verdict.grade, promised)
      none => expect not is_harmed(site, at_first, verdict)
    }
  }
}

fn is_accepted_after(site: Site, earlier: [Order], order: Order) -> Bool {
  answer_orders(site, earlier + [order]).answers[earlier.size].accepted
}

test "answers on tangled sites match the model" {
  set_time_limit(120s)
  seed = each(0..300)
  check_answers(random_site(seed), random_orders(random_site(seed), seed))
}

test "answers on crowded halls match the model" {
  set_time_limit(120s)
  seed = each(0..300)
  check_answers(random_hall(seed), random_orders(random_hall(seed), seed))
}

test "random orders and changes reach every kind of answer" {
  set_time_limit(120s)
  var kinds = Set<(Bool, Text)>()
  for seed in 0..300 {
    orders = random_orders(random_site(seed), seed)
    for at, answer in answer_orders(random_site(seed), orders).answers {
      change = orders[at].change
      if answer.accepted { kinds.add((change, "accepted")) }
      if answer.offer_watts is not none { kinds.add((change, "fewer watts")) }
      if answer.offer_grade is not none { kinds.add((change, "lower grade")) }
      for it in answer.blocked_by {
        kinds.add((change, if it.rack == answer.order { "own rack" } else { "other rack" }))
      }
    }
  }

  expect kinds.size == 10
}
