// The state of the game, and the clock that drives it.
import ./controls
import ./results
import ./rules/day { Day }
import ./rules/plane { tick }
import ./rules/teller { play_tick }
import ./rules/turning { Lean }
import ./sound

// A hidden tab gets no frames, and the game shouldn't race to make up for them.
const longest_frame = 0.25

pub var evening =
  results.so_far.begin(results.so_far.opening_day()) else panic("the opening day is always open")

// The game stands still while one of these covers it.
pub type Cover = help | guide
pub var cover: Cover? = none
pub live is_paused = @cover is not none
pub live is_over = @evening.phase is :over

task keep_time {
  run while not @is_over and not @is_paused

  var last_frame = await Window.next_frame(), seconds_owed = 0.0
  loop {
    now = await Window.next_frame()
    seconds_owed += min((now - last_frame) / 1000.0, longest_frame)
    last_frame = now
    while seconds_owed >= tick {
      step()
      seconds_owed -= tick
    }
  }
}

// A key that's let go in another window is never reported, and a coin shouldn't roll on unwatched.
task pause_on_leaving {
  loop {
    await Window.wait_for(["blur", "visibilitychange"])
    controls.release_all()
    if @evening.phase is :rolling(_) and not @is_paused { pause(:help) }
  }
}

task sound_the_alarm {
  run while @evening.sofa.sitters.any(sitter => sitter.hand.is_after_coin())

  sound.play_alarm()
}

pub fn pause(behind: Cover) {
  @cover = behind
  controls.release_all()
}

pub fn resume() { @cover = none }

fn step() {
  roller = @evening.roller()

  // The savings can't be told anything in the middle of an edit to a var.
  var played = @evening
  outcomes = play_tick(edit played, steer())
  @evening = played

  if roller is some(before) and @evening.roller() is some(after) { sound.play_roll(before, after) }
  for outcome in outcomes { sound.play_fate(outcome.fate) }
}

// The lean that the player is asking for.
pub fn steer() -> Lean {
  if @evening.upright_coin() is some(roller) { controls.steer(roller) } else { 0.0 }
}

// Starts a day afresh, unless it's locked.
pub fn start(day: Day) {
  @evening = results.so_far.begin(day) else return
  resume()
}

pub fn choose(index: Size) { @evening.choose(index) }

pub fn launch() {
  @evening.launch()
  sound.wake()
}

pub fn take_back() {
  if not @is_paused { @evening.take_back() }
}
