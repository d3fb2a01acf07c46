// Why a site can't be graded, or its orders can't be answered.

pub type Problem =
  | duplicate_name(Text)
  | listed_twice(user: Text, name: Text)
  | not_power(user: Text, name: Text)
  | not_cooler(user: Text, name: Text)
  | circular(List<Text>)
  | not_feed(Text)
  | blackout_past_end(start_minute: Int)
  | not_grade(rack: Text, name: Text)
  | no_blackouts(grade: Text)
  | not_parallel(switch: Text)

pub Problem is Shown {
  fn text(self) -> Text {
    match self {
      :duplicate_name(name) => "the name '{name}' is used twice"
      :listed_twice(user, name) => "'{user}' lists '{name}' twice"
      :not_power(user, name) =>
        "'{user}' draws from '{name}', which isn't a feed, a switch, a generator or a battery"
      :not_cooler(user, name) => "'{user}' is cooled by '{name}', which isn't a cooler"
      :circular(names) => "these depend on each other in a circle: {names.join(", ")}"
      :not_feed(name) => "a blackout names '{name}', which isn't a feed"
      :blackout_past_end(start) => "the blackout at minute {start} runs past the schedule's end"
      :not_grade(rack, name) => "'{rack}' is promised '{name}', which isn't a grade"
      :no_blackouts(grade) => "'{grade}' asks for blackouts, but the schedule has no blackouts"
      :not_parallel(switch) => "'{switch}' shares its load, but isn't a parallel switch"
    }
  }
}

pub type BadOrder =
  | repeated(order: Text)
  | nothing_to_change(order: Text)
  | invalid(order: Text, problem: Problem)  // what the site would be refused for, with it in

pub BadOrder is Shown {
  fn text(self) -> Text {
    match self {
      :repeated(order) => "two orders are named '{order}'"
      :nothing_to_change(order) => "the order '{order}' is a change, but the site has no such rack"
      :invalid(order, problem) => "the order '{order}' is invalid: {problem}"
    }
  }
}
