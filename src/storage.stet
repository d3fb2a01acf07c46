// The energy in a battery or a fuel tank.
import ./plant { Joules }

// Positive while a store charges, and negative while it supplies.
pub type NetWatts = Int where -1_000_000_000_000 <= it <= 1_000_000_000_000

pub type Store { pub readonly holds: Joules, pub readonly stored: Joules }
  claim @stored <= @holds

pub fn Store.full(holds: Joules) -> Store { Store { holds, stored: holds } }

pub fn Store.is_empty(self) -> Bool { @stored == 0 }
pub fn Store.is_full(self) -> Bool { @stored == @holds }

// The whole seconds until the store can't keep this rate up, or is full. None if it's idle.
pub fn Store.seconds_at(self, rate: NetWatts) -> Int? {
  claim (result is none) == (rate == 0)
  claim if rate < 0 and result is some(seconds) {
    -rate * seconds <= @stored < -rate * (seconds + 1)
  }

  claim if rate > 0 and result is some(seconds) {
    rate * (seconds - 1) < @holds - @stored <= rate * seconds
  }

  if rate == 0 { return none }
  if rate < 0 { @stored / -rate } else { (@holds - @stored).ceil_div(rate) }
}

// Whether the store can run this long without going past empty, or being full for a whole second.
pub spec fn Store.lasts(self, rate: NetWatts, seconds: Int) -> Bool {
  if rate <= 0 { -rate * seconds <= @stored } else { rate * (seconds - 1) < @holds - @stored }
}

pub fn Store.run(edit self, rate: NetWatts, seconds: Size) {
  require if @seconds_at(rate) is some(limit) { seconds <= limit }
  proved require @lasts(rate, seconds)
  claim @holds == old @holds

  // Every joule that's supplied leaves the store, and no more arrive than the charger gave.
  claim if rate <= 0 { @stored == old @stored + rate * seconds }
  claim if rate > 0 { @stored == min(old @stored + rate * seconds, @holds) }

  @stored = min(@stored + rate * seconds, @holds)
}

// Gives up a remainder that wouldn't last one more second.
pub fn Store.exhaust(edit self) {
  claim @stored == 0 and @holds == old @holds

  @stored = 0
}

test "a store lasts for whole seconds, and its last second of charging may be a short one" {
  var store = Store.full(1000)
  expect store.seconds_at(-300) == 3 and store.seconds_at(0) is none

  store.run(-300, 3)
  expect store.stored == 100 and store.seconds_at(-300) == 0 and store.seconds_at(400) == 3

  store.run(400, 3)
  expect store.is_full()
}
