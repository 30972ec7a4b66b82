// A tune's lag is how many eighths longer it has lasted than if each of its notes were an eighth.
// A set of lags is kept as bits, so that one step can move them all at once.
import ./notes { longest_note }
import ./rules { most_notes }

pub const most_lag_per_note = longest_note - 1

// A browser is quickest with numbers of up to 30 bits, so a set is kept in two halves.
const half = most_notes * most_lag_per_note / 2 + 1
const low_bits: u32 = (1 << half) - 1
const lag_count = 2 * half

pub type Lag = Int where 0 <= it < lag_count

pub type Lags { low: u32, high: u32 }
  claim @low <= low_bits and @high <= low_bits

pub spec fn Lags.has(self, lag: Int) -> Bool {
  opaque

  claim if result { 0 <= lag < lag_count }

  if lag < half { has_bit32(@low, lag) } else { has_bit32(@high, lag - half) }
}

pub const no_lags = Lags { low: 0, high: 0 }

pub fn Lags.is_empty(self) -> Bool {
  claim result == every lag in 0..lag_count { not @has(lag) }

  @low == 0 and @high == 0
}

pub fn Lags.add(edit self, lag: Lag) {
  claim every other: Lag { @has(other) == ((old self).has(other) or other == lag) }

  if lag < half { @low |= u32(1) << lag } else { @high |= u32(1) << (lag - half) }
}

// Keeps the lags that are `allowed`, and adds `step` to each.
pub fn Lags.grown(self, allowed: Lags, step: Int) -> Lags {
  require 0 <= step <= most_lag_per_note
  claim every lag: Lag {
    result.has(lag) == (@has(lag - step) and allowed.has(lag - step))
  }

  low = (@low & allowed.low & low_bits) << step
  high = (@high & allowed.high & low_bits) << step
  Lags { low: low & low_bits, high: (high | (low >> half)) & low_bits }
}

// A list of sets. As two lists of numbers, it takes a browser no time to make.
pub type LagSets { lows: List<u32>, highs: List<u32> }
  claim @lows.size == @highs.size
  claim every at in 0..@lows.size { @lows[at] <= low_bits and @highs[at] <= low_bits }

pub fn LagSets.new(size: Size) -> LagSets {
  claim result.size() == size and every at in 0..size { result.get(at).is_empty() }

  LagSets { lows: List.filled(size, u32(0)), highs: List.filled(size, u32(0)) }
}

pub fn LagSets.size(self) -> Size { @lows.size }

pub fn LagSets.get(self, at: Size) -> Lags {
  proved require at < @size()

  Lags { low: @lows[at], high: @highs[at] }
}

pub fn LagSets.add(edit self, at: Size, more: Lags) {
  proved require at < @size()
  claim @size() == (old self).size()
  claim every other in 0..@size() { other == at or @get(other) == (old self).get(other) }
  claim every lag: Lag {
    @get(at).has(lag) == ((old self).get(at).has(lag) or more.has(lag))
  }

  @lows[at] |= more.low
  @highs[at] |= more.high
}
