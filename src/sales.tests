import ./faults { Fault }
import ./samples { gold_order, two_feeds }
import ./site { Battery, Blackout, Feed }

fn grades_in(verdicts: [Verdict]) -> List<Text> {
  verdicts.map(verdict => "{verdict.rack}: {verdict.grade else "no grade"}")
}

fn offers(answer: Answer) -> (Watts?, Text?) { (answer.offer_watts, answer.offer_grade) }

fn change(name: Name, watts: Watts) -> Order { Order { ..gold_order(name, watts), change: true } }

// r2 takes all that r1 leaves.
fn full_site() -> Site {
  var site = two_feeds()
  site.racks.push(Rack { ..site.racks[0], name: "r2", watts: 4000 })
  site
}

// r1 is promised gold and has silver, on a battery that has 2,000 Wh to spare in the blackout.
fn battery_site() -> Site {
  var site = two_feeds()
  site.batteries.push(Battery {
    name: "u",
    watts: 10_000,
    from: "a",
    watt_hours: 8000,
    charge_watts: 0,
  })

  site.racks[0].from = ["u"]
  site.grades = [
    Grade { name: "bronze" },
    Grade { name: "silver", blackouts: true },
    Grade { name: "gold", failures: [:battery] },
  ]
  site.schedule.blackouts = [Blackout { start_minute: 30, minutes: 60, feeds: ["a"] }]
  site
}

fn battery_order(watts: Watts) -> Order {
  Order { ..gold_order("n1", watts), from: ["u"], promised: "bronze" }
}

test "an accepted order takes capacity from later ones, and a refused one takes none" {
  orders = [gold_order("n1", 3000), gold_order("n2", 3000), gold_order("n3", 1000)]
  decisions = answer_orders(two_feeds(), orders)
  expect decisions.answers.map(it => it.order) == ["n1", "n2", "n3"]
  expect decisions.answers.map(it => it.accepted) == [true, false, true]
  expect decisions.answers.map(it => grades_in(it.blocked_by)) == [[], ["n2: bronze"], []]
  expect decisions.answers.map(offers) == [(none, none), (1000, "bronze"), (none, none)]
  expect grades_in(decisions.verdicts) == ["r1: gold", "n1: gold", "n3: gold"]
}

test "an order can't get its grade by taking an old customer's" {
  var site = two_feeds()
  site.racks[0].from = ["a"]
  site.racks[0].promised = "bronze"
  answer = answer_orders(site, [gold_order("n1", 10_000)]).answers[0]
  expect not answer.accepted and grades_in(answer.blocked_by) == ["r1: no grade"]
  expect offers(answer) == (8000, "bronze")
  expect answer.blocked_by[0].weakness is some(weakness)
    and weakness.failed is none
    and not weakness.blackouts
    and weakness.faults == [Fault { component: "a", trouble: :overloaded }]
}

test "a rack may lose a grade that it was never promised" {
  var site = two_feeds()
  site.racks[0].promised = "bronze"
  expect grades_in(grade_racks(site)) == ["r1: gold"]

  decisions = answer_orders(site, [gold_order("n1", 6000)])
  expect decisions.answers[0].accepted
  expect grades_in(decisions.verdicts) == ["r1: bronze", "n1: gold"]
}

test "a promise that's already broken blocks an order only if the rack falls further" {
  answer = answer_orders(battery_site(), [battery_order(3000)]).answers[0]
  expect not answer.accepted and grades_in(answer.blocked_by) == ["r1: bronze"]
  expect offers(answer) == (2000, none)
  expect answer.blocked_by[0].weakness is some(weakness)
    and weakness.loses is :power
    and weakness.second == 3600 + 23 * 60 + 20

  decisions = answer_orders(battery_site(), [battery_order(2000)])
  expect decisions.answers[0].accepted
  expect decisions.verdicts.map(it => it.promise_kept) == [false, true]
}

test "a rack that an earlier order lifted can't fall back below its promise" {
  var site = full_site()
  site.racks[0].watts = 7000
  site.racks.insert(1, Rack { ..site.racks[0], name: "r3", watts: 1 })
  expect grades_in(grade_racks(site)) == ["r1: gold", "r3: gold", "r2: bronze"]

  answers = answer_orders(site, [change("r1", 5000), change("r3", 2000)]).answers
  expect answers[0].accepted and grades_in(answers[1].blocked_by) == ["r2: bronze"]
}

test "a refused change leaves the old rack" {
  decisions = answer_orders(full_site(), [change("r1", 7000), gold_order("n1", 500)])
  expect decisions.answers.map(it => grades_in(it.blocked_by)) == [["r2: bronze"], ["n1: bronze"]]
  expect decisions.answers.map(offers) == [(6000, "bronze"), (none, "bronze")]
  expect decisions.verdicts == grade_racks(full_site())
}

test "an accepted change keeps its place, and frees what it no longer draws" {
  decisions = answer_orders(full_site(), [change("r1", 5500), gold_order("n1", 500)])
  expect decisions.answers.all(it => it.accepted)
  expect grades_in(decisions.verdicts) == ["r1: gold", "r2: gold", "n1: gold"]
}

test "a change has to get its promise, even if the old rack didn't" {
  order = Order { ..change("r1", 5000), from: ["u"] }
  expect grades_in(answer_orders(battery_site(), [order]).answers[0].blocked_by) == ["r1: silver"]
}

test "an order that can't be cooled is refused" {
  var site = two_feeds()
  site.coolers[0].removes_watts = 7500
  decisions = answer_orders(site, [gold_order("n1", 3000)])
  answer = decisions.answers[0]
  expect not answer.accepted and grades_in(answer.blocked_by) == ["n1: no grade"]
  expect offers(answer) == (1500, none)
  expect answer.blocked_by[0].weakness?.loses == :cooling
  expect grades_in(decisions.verdicts) == ["r1: gold"]
}

test "there's no offer if not even a watt can be cooled" {
  var site = two_feeds()
  site.coolers[0].removes_watts = 6000
  expect offers(answer_orders(site, [gold_order("n1", 3000)]).answers[0]) == (none, none)

  site.coolers[0].removes_watts = 6001
  expect offers(answer_orders(site, [gold_order("n1", each(2, 3000))]).answers[0]) == (1, none)
}

test "an order on one feed is offered only a lower grade, however small it is" {
  order = Order { ..gold_order("n1", each(0, 1, 1000)), from: ["a"] }
  answer = answer_orders(two_feeds(), [order]).answers[0]
  expect not answer.accepted and offers(answer) == (none, "bronze")
}

test "the highest lower grade that would be accepted is offered" {
  order = Order { ..battery_order(2000), promised: "gold" }
  expect offers(answer_orders(battery_site(), [order]).answers[0]) == (none, "silver")
}

test "the largest order is offered what fits" {
  most = 1_000_000_000_000
  order = gold_order("n1", most)
  var site = two_feeds()
  expect offers(answer_orders(site, [order]).answers[0]) == (4000, none)

  for edit feed in site.feeds { feed.watts = most }
  site.coolers[0].removes_watts = most
  expect offers(answer_orders(site, [order]).answers[0]) == (most - 6000, none)
}

// r1 needs all of a. A small order takes a share of it, but a large one's share doesn't fit there,
// so that cord is dropped and r1 keeps its power.
test "no watts are offered if 1 W would be refused, even where more would be accepted" {
  var site = two_feeds()
  site.feeds += [Feed { name: "y", watts: 50_000 }, Feed { name: "z", watts: 50_000 }]
  site.racks[0] = Rack { ..site.racks[0], watts: 10_000, from: ["a"], promised: "bronze" }
  order = Order { ..gold_order("n1", 60_000), from: ["a", "y", "z"] }
  expect answer_orders(site, [Order { ..order, watts: 40_000 }]).answers[0].accepted
  expect answer_orders(site, [order]).answers[0].offer_watts is none
}

test "with no orders, the verdicts are the site's own" {
  expect answer_orders(two_feeds(), [])
    == Decisions { answers: [], verdicts: grade_racks(two_feeds()) }
}

// Answers an order that follows n1, which is either accepted or refused.
fn as_second(order: Order) -> Decisions {
  answer_orders(two_feeds(), [gold_order("n1", each(1000, 9000)), order])
}

test "a new rack can't take the name of a rack or a component" {
  name = each("r1", "a", "c")
  expect as_second(gold_order(name, 1)) fails BadOrder.invalid(name, :duplicate_name(name))
}

test "two orders can't have one name" {
  expect as_second(each(gold_order("n1", 1), change("n1", 1))) fails BadOrder.repeated("n1")
  expect answer_orders(two_feeds(), [change("r1", 1), change("r1", 2)]) fails BadOrder.repeated(
    "r1"
  )
}

test "a change has to name one of the site's racks" {
  name = each("n2", "a")
  expect as_second(change(name, 1)) fails BadOrder.nothing_to_change(name)
}

test "an order has to be valid as a rack of the site" {
  order = each(gold_order("n2", 1), change("r1", 1))
  name = order.name
  expect as_second(Order { ..order, promised: "tin" }) fails BadOrder.invalid(
    name,
    :not_grade(name, "tin"),
  )
  expect as_second(Order { ..order, from: ["z"] }) fails BadOrder.invalid(
    name,
    :not_power(name, "z"),
  )
  expect as_second(Order { ..order, from: ["a", "a"] }) fails BadOrder.invalid(
    name,
    :listed_twice(name, "a"),
  )
  expect as_second(Order { ..order, cooled_by: ["a"] }) fails BadOrder.invalid(
    name,
    :not_cooler(name, "a"),
  )
}

test "a bad site is refused, even with no orders or with a change that would mend it" {
  var site = two_feeds()
  site.racks[0].promised = "tin"
  expect answer_orders(site, []) fails Problem.not_grade("r1", "tin")
  expect answer_orders(site, [change("r1", 1)]) fails Problem.not_grade("r1", "tin")
}
