// What the user chooses. Everything else is learned.

import ./party { farthest }
import ./stages { longest_wait }

pub data Settings {
  // The scale of positions, including both ends.
  lowest: Int,
  highest: Int,
  // The widest gap that a pair may ever have.
  hard_limit: Int,
  // A wait this long is as bad as a match at the hard limit, and half of it is a quarter as bad.
  // Whoever has waited this long accepts any gap up to the hard limit.
  long_wait: Duration,
  // A walkout is as bad as this many matches at the hard limit.
  walkout_cost: F64 = 2.0,
  // How many equal parts of the scale get a schedule of their own.
  regions: Int = 20,
}

// The most regions keep a pool's memory modest. The other upper bounds, and the shortest wait, only
// keep the package's arithmetic in range.
pub table BadSetting | rule: Str {
  scale              | "lowest can't be above highest, and both have to be within 10^18 of 0"
  hard_limit         | "hard_limit has to be from 0 to 2 * 10^18"
  long_wait          | "long_wait has to be from a millisecond to 1,000 years"
  walkout_cost       | "walkout_cost has to be from 0 to 10^18"
  regions            | "regions has to be from 1 to 1,000"
}

BadSetting is Shown {
  fn text(self) -> Text { @rule }
}

pub fn Settings.problem(self) -> BadSetting? {
  if not -farthest <= @lowest <= @highest <= farthest { return :scale }
  if not 0 <= @hard_limit <= 2 * farthest { return :hard_limit }
  if not 1ms <= @long_wait <= longest_wait { return :long_wait }
  if not 0.0 <= @walkout_cost <= 1e18 { return :walkout_cost }
  if not 1 <= @regions <= 1000 { return :regions }
  none
}
