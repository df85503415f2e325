// The wait between an evening's last roll and its ending.
import ./plane { ticks_per_second }

// If a coin is sliding when the last interval is up, the evening waits until none has slid for a
// second, but only until 6 seconds after the roll. These are ticks, since the clock has rounding.
const quiet_ticks = ticks_per_second
const longest_ticks = 6 * ticks_per_second

// `held_through` is the last of the ticks that a sliding coin has asked for.
pub type EndingWait { pub readonly ticks: Int, held_through: Int }

pub fn EndingWait.new() -> EndingWait { EndingWait { ticks: 0, held_through: 0 } }

pub fn EndingWait.count_tick(edit self, is_interval_up: Bool, is_a_coin_sliding: Bool) {
  @ticks += 1
  if is_interval_up and is_a_coin_sliding { @held_through = @ticks + quiet_ticks }
}

pub fn EndingWait.is_over(self, is_interval_up: Bool) -> Bool {
  (is_interval_up and @ticks > @held_through) or @ticks == longest_ticks
}
