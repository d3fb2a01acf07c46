// Grades the resilience of each rack in a data center.
//
// This is all that other projects can use. README.md says how to describe a site.
pub module

import ./src/allocation
import ./src/faults
import ./src/grading
import ./src/problem
import ./src/sales
import ./src/site

// What a site's engineers supply.
pub type Site = site.Site
pub type Feed = site.Feed
pub type Switch = site.Switch
pub type Generator = site.Generator
pub type Battery = site.Battery
pub type Cooler = site.Cooler
pub type Rack = site.Rack
pub type Grade = site.Grade
pub type Kind = site.Kind
pub type Schedule = site.Schedule
pub type Blackout = site.Blackout
pub type Order = sales.Order

// The names and numbers in it.
pub type Name = site.Name
pub type Names = site.Names
pub type Watts = site.Watts
pub type WattHours = site.WattHours
pub type Minutes = site.Minutes
pub type PositiveMinutes = site.PositiveMinutes
pub type Seconds = site.Seconds

// What they get back.
pub type Verdict = grading.Verdict
pub type Weakness = grading.Weakness
pub type Need = allocation.Need
pub type Fault = faults.Fault
pub type Trouble = faults.Trouble
pub type Decisions = sales.Decisions
pub type Answer = sales.Answer
pub type Problem = problem.Problem
pub type BadOrder = problem.BadOrder

// Returns a verdict for each rack, in the order that the site lists them.
pub fn grade_racks(site: Site) -> List<Verdict> fails Problem {
  // So all that's proved there holds here too.
  claim same as grading.grade_racks

  grading.grade_racks(site)
}

// Decides the orders as they're listed, and grades the site with all the accepted ones in.
pub fn answer_orders(site: Site, orders: [Order]) -> Decisions fails Problem | BadOrder {
  claim same as sales.answer_orders

  sales.answer_orders(site, orders)
}
