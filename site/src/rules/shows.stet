// An evening's television. Each show has its own audience, and is the setting for one coin.
import ./character { Character }
import ./crumbs { Crumbs }
import ./move { Move }
import ./seat { Seam }
import ./sitter { Cushion, Part, Routine }

pub type Arm = left | right

// The coin starts by the arm `from`, and the sofa holds `seam` open for it.
pub data Show {
  title: Text,
  advice: Text,
  from: Arm,
  seam: Seam,
  parts: List<Part>,
  crumbs: List<Crumbs> = [],
  move: Move? = none,
}

pub fn part(who: Character, cushion: Cushion, take routine: Routine) -> Part {
  Part { who, cushion, routine }
}

// What someone is doing, and where, this many ticks into the show.
pub fn Show.part_of(self, who: Character, ticks: Size) -> Part? {
  own = try @parts.first_where(other => other.who == who)
  if @move is some(move) and move.who == who {
    return Part { ..own, cushion: move.cushion_at(ticks) }
  }

  own
}

// Shows start on the half hour from seven o'clock. This gives the minutes after noon.
pub fn start_minutes(number: Int) -> Int { 7 * 60 + 30 * number }

pub fn start_time(number: Int) -> Text {
  minutes = start_minutes(number)
  "{minutes / 60}:{(minutes % 60).zero_pad(2)} pm"
}

expect [start_time(0), start_time(7)] == ["7:00 pm", "10:30 pm"]
