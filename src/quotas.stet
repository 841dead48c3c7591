// The limit on how many accounts one run may disable. It uses no ports.

pub type Percent = Int where 0 <= it <= 100

// A percentage is of the enabled accounts that the run listed.
pub type Limit = count(Size) | percent(Percent)

pub Limit is Shown {
  fn text(self) -> Text {
    match self {
      :count(count) => "{count}"
      :percent(percent) => "{percent}%"
    }
  }
}

pub Limit is FromText {
  misfit = "must be a whole number, or a whole percentage up to 100%"

  fn read(text: Str) -> Limit? {
    digits = text.strip_suffix("%") else return :count(try text.bytes.parse_size_clamped())
    :percent(try Percent.of(try digits.parse_digits(10)))
  }
}

// Returns how many disablings the limit allows. With none given, it's the larger of 10 and 10%.
pub fn most_disablings(limit: Limit?, enabled_accounts: Size) -> Size {
  match limit {
    some(:count(count)) => count
    some(:percent(percent)) => enabled_accounts * percent / 100
    none => max(10, enabled_accounts / 10)
  }
}

// What one run has used of its limit. `due` leaves out the stuck disablings, and `used` counts
// those that the run has decided to make.
pub type Quota { pub readonly limit: Size, pub readonly due: Size, pub readonly used: Size }

pub fn Quota.new(limit: Size, due: Size) -> Quota { Quota { limit, due, used: 0 } }

pub fn Quota.is_exceeded(self) -> Bool { @due > @limit }

// Stuck disablings are tried last, so they only get the room that the others have left.
pub fn Quota.has_room(self) -> Bool { not @is_exceeded() and @used < @limit }

pub fn Quota.spend(edit self) { @used += 1 }

test "a limit is a whole number, or a whole percentage up to 100%" {
  expect Limit.read("0") == :count(0) and Limit.read("2500") == :count(2500)
  expect Limit.read("0%") == :percent(0) and Limit.read("100%") == :percent(100)
  expect Limit.read("99999999999999999999") is some(:count(_))
  expect Limit.read(each("", "%", "101%", "2.5%", "2.0", "ten", "-1", "+1", "-1%", "5%%", " 5"))
    is none
}

test "a percentage is rounded down, and the default is the larger of 10 and 10%" {
  expect most_disablings(:percent(25), 19) == 4 and most_disablings(:percent(100), 19) == 19
  expect most_disablings(:count(25), 19) == 25
  expect [0, 19, 109, 110, 2000].map(enabled => most_disablings(none, enabled))
    == [10, 10, 10, 11, 200]
}
