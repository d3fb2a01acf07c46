// The energy in a battery or a fuel tank.
import ./plant { Joules }

// Positive while a store charges, and negative while it supplies.
pub type NetWatts = Int where -1_000_000_000_000 <= it <= 1_000_000_000_000

pub type Store { pub readonly holds: Joules, pub readonly stored: Joules }
  claim @stored <= @holds

// For each battery, and each generator whose fuel is limited.
pub type Stores = Map<Size, Store>

pub fn Store.full(holds: Joules) -> Store { Store { holds, stored: holds } }

pub fn Store.is_empty(self) -> Bool { @stored == 0 }
pub fn Store.is_full(self) -> Bool { @stored == @holds }

// The whole seconds until the store can't keep this rate up, or is full. None if it's idle.
pub fn Store.seconds_at(self, rate: NetWatts) -> Int? {
  claim (result is none) == (rate == 0)
  claim if rate < 0 and result is some(seconds) {
    -rate * seconds <= @stored < -rate * (seconds + 1)
  }

  claim if rate > 0 and result is some(seconds) {
    rate * (seconds - 1) < @holds - @stored <= rate * seconds
  }

  if rate == 0 { return none }
  if rate < 0 { @stored / -rate } else { (@holds - @stored).ceil_div(rate) }
}

// Adds what the store has room for or, if `joules` is negative, takes that much out.
pub fn Store.add(edit self, joules: Int) {
  proved require @stored + joules >= 0
  claim @holds == old @holds

  // Every joule that's supplied leaves the store, and no more arrive than the charger gave.
  claim @stored == min(old @stored + joules, @holds)

  @stored = min(@stored + joules, @holds)
}

// Gives up a remainder that wouldn't last one more second.
pub fn Store.exhaust(edit self) {
  claim @stored == 0 and @holds == old @holds

  @stored = 0
}

test "a store lasts for whole seconds, and its last second of charging may be a short one" {
  var store = Store.full(1000)
  expect store.seconds_at(-300) == 3 and store.seconds_at(0) is none

  store.add(-300 * 3)
  expect store.stored == 100 and store.seconds_at(-300) == 0 and store.seconds_at(400) == 3

  store.add(400 * 3)
  expect store.is_full()
}
