// What a site's engineers supply. Components refer to each other by name.
import json { Json }

// A terawatt is far above any site, and keeps every sum of watts and of watt-seconds in an Int.
pub type Watts = Int where 0 <= it <= 1_000_000_000_000
pub type WattHours = Int where 0 <= it <= 1_000_000_000_000

// These are the only limits on time, and are there so that sums of seconds fit in an Int.
pub type Minutes = Int where 0 <= it <= 1_000_000_000
pub type Seconds = Int where 0 <= it <= 60_000_000_000
pub type PositiveMinutes = Int where 1 <= it <= 1_000_000_000

pub type Name = Text where not it.is_blank(), "can't be blank"
pub type Names = List<Name> where not it.is_empty(), "can't be empty"

pub type Kind = feed | switch | generator | battery | cooler

pub data Site {
  feeds: List<Feed> = [],
  switches: List<Switch> = [],
  generators: List<Generator> = [],
  batteries: List<Battery> = [],
  coolers: List<Cooler> = [],
  racks: List<Rack>,
  grades: List<Grade>,  // from lowest to highest
  schedule: Schedule,
}

// A connection to the grid or, if it has `from`, anything that only passes power on, such as a
// transformer or a distribution board.
pub data Feed { name: Name, watts: Watts, from: Name? = none }

// Connects the first of its inputs that has power. A parallel one adds its inputs together.
pub data Switch {
  name: Name,
  watts: Watts,
  from: Names,
  parallel: Bool = false,
  share: Bool = false,  // whether a parallel one divides each load equally among its inputs
}

pub data Generator {
  name: Name,
  watts: Watts,
  start_seconds: Seconds,
  fuel_watt_hours: WattHours? = none,  // what a full tank delivers, or none if it's kept filled
}

// A UPS. It passes its input on, and supplies from its store while that input has no power.
pub data Battery {
  name: Name,
  watts: Watts,
  from: Name,
  watt_hours: WattHours,
  charge_watts: Watts,
}

// An air handler, a pump, a chiller or anything else that heat has to pass through.
pub data Cooler {
  name: Name,
  watts: Watts,  // the power that it draws
  from: Names,
  removes_watts: Watts,
  cooled_by: List<Name> = [],  // where it sends the heat, unless that goes straight outside
}

pub data Rack { name: Name, watts: Watts, from: Names, cooled_by: Names, promised: Name }

// What a rack has to survive, on top of all that the lower grades ask. A grade that has both
// blackouts and failures asks for each failure during the blackouts.
pub data Grade { name: Name, blackouts: Bool = false, failures: List<Kind> = [] }

pub data Schedule { minutes: PositiveMinutes, blackouts: List<Blackout> = [] }

pub data Blackout {
  start_minute: Minutes,
  minutes: PositiveMinutes,
  feeds: Names? = none,  // none for every connection to the grid
}

pub Site is Json

// Refuses unknown fields, since a misspelled `from` would turn a cable into a source of power.
pub fn Site.from_json(source: [u8]) -> Site fails json.Error { json.decode_strict<Site>(source) }
