// What a row may say after its offset: how receivers can tell that its signal is missing, and which
// values they accept.

must not panic

import ./format { Format, Value }

// A range of a source's or a target's values, ends included.
pub data ValidRange { low: Value, high: Value }

pub data Options {
  na: Value? = none,          // The target's code for "not available".
  valid: ValidRange? = none,  // The source values that are real readings. Without it, all are.
  timeout: Int? = none,       // The signal is stale once it's more than this many milliseconds old.
  limit: ValidRange? = none,  // The target values that a real reading is kept within.
}

pub table OptionName | rule: Str {
  na                 | "must be the lowest or highest value of the target's type"
  valid              | "needs na, and must be LOW..HIGH in the source's type, with LOW no more than HIGH"
  timeout            | "needs na, and must be from 1 to 2^63 - 1"
  limit              | "must be LOW..HIGH in the target's type, with LOW no more than HIGH, and allow a value other than na"
}

// Whether this option is left out, or else keeps its rule in a row with these two formats.
internal fn Options.keeps_rule(self, name: OptionName, source: Format, target: Format) -> Bool {
  match name {
    :na => {
      code = @na else return true
      code == target.lowest() or code == target.highest()
    }
    :valid => {
      range = @valid else return true
      @na is not none and source.lowest() <= range.low <= range.high <= source.highest()
    }
    :timeout => {
      ms = @timeout else return true
      @na is not none and ms >= 1
    }
    :limit => {
      range = @limit else return true

      // Limits that allow only the code would leave nothing to send for a real reading.
      is_only_code = range.low == @na and range.high == @na
      target.lowest() <= range.low <= range.high <= target.highest() and not is_only_code
    }
  }
}

internal fn Options.is_real(self, value: Value) -> Bool {
  range = @valid else return true
  range.low <= value <= range.high
}

// `clamp` would panic if LOW were above HIGH, as it can be in a route that's in no table.
internal fn Options.limited(self, number: i128) -> i128 {
  range = @limit else return number
  min(max(number, range.low), range.high)
}
