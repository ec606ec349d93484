// What a row may say after its offset, so that receivers can tell when its signal is missing.

must not panic

import ./format { Format, Value }

// The source values that are real readings, ends included.
pub data ValidRange { low: Value, high: Value }

pub data Options {
  na: Value? = none,          // The target's code for "not available".
  valid: ValidRange? = none,  // Without it, every value is a real reading.
  timeout: Int? = none,       // The signal is stale once it's more than this many milliseconds old.
}

pub table OptionName | rule: Str {
  na                 | "must be the lowest or highest value of the target's type"
  valid              | "needs na, and must be LOW..HIGH in the source's type, with LOW no more than HIGH"
  timeout            | "needs na, and must be from 1 to 2^63 - 1"
}

// Whether this option is left out, or else keeps its rule in a row with these two formats.
internal fn Options.keeps_rule(self, name: OptionName, source: Format, target: Format) -> Bool {
  match name {
    :na => {
      code = @na else return true
      code == target.lowest() or code == target.highest()
    }
    :valid => {
      range = @valid else return true
      @na is not none and source.lowest() <= range.low <= range.high <= source.highest()
    }
    :timeout => {
      ms = @timeout else return true
      @na is not none and ms >= 1
    }
  }
}

internal fn Options.is_real(self, value: Value) -> Bool {
  range = @valid else return true
  range.low <= value <= range.high
}
