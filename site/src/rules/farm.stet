// The job that's sent to the render farm, and how long a frame may take there.
import ./pass { hour_ms }

pub const max_frames = 1_000_000
pub const max_machines = 100_000
pub const max_farm_hours = 10_000_000
pub const max_reserve = 90

pub type Frames = Int where 1 <= it <= max_frames
pub type Machines = Int where 1 <= it <= max_machines
pub type BudgetMs = Int where 1 <= it <= max_farm_hours * hour_ms
pub type Reserve = Int where 0 <= it <= max_reserve

// `budget_ms` is the time of all the machines added together. `reserve` is the percent of that, and
// of the time until the deadline, that's kept back for frames that are slower than the test frame.
pub data Farm {
  frames: Frames,
  machines: Machines,
  budget_ms: BudgetMs,
  reserve: Reserve,
  start: Moment,
  deadline: Moment,
}

pub type Limit = hours | deadline

// A frame can't be shared, so the job lasts as long as the busiest machine's frames do.
pub fn Farm.rounds(self) -> Frames {
  claim (result - 1) * @machines < @frames <= result * @machines

  @frames.ceil_div(@machines)
}

// The whole milliseconds from the start to the deadline.
pub fn Farm.window_ms(self) -> Int {
  claim result == max(@deadline.micros() - @start.micros(), 0) / 1000

  max((@deadline - @start).ms(), 0)
}

// Whether frames that each take this long keep to the budget and the deadline, and leave the
// reserve.
pub spec fn fits(farm: Farm, frame_ms: Int) -> Bool {
  100 * farm.frames * frame_ms <= (100 - farm.reserve) * farm.budget_ms
    and 100 * farm.rounds() * frame_ms <= (100 - farm.reserve) * farm.window_ms()
}

// The longest that a frame may take.
pub fn Farm.allowance_ms(self) -> Size {
  claim every frame_ms: Int { fits(self, frame_ms) == (frame_ms <= result) }

  min(@allowance_by_hours(), @allowance_by_deadline())
}

// Which of the two would have to give for a frame to get more time.
pub fn Farm.limit(self) -> Limit {
  // So nobody is told that more of the other wouldn't help, when it would.
  claim if result == :hours {
    every deadline: Moment { Farm { ..self, deadline }.allowance_ms() <= @allowance_ms() }
  }

  claim if result == :deadline {
    every budget_ms: BudgetMs { Farm { ..self, budget_ms }.allowance_ms() <= @allowance_ms() }
  }

  if @allowance_by_hours() < @allowance_by_deadline() { :hours } else { :deadline }
}

pub fn Farm.allowance_by_hours(self) -> Size { @less_reserve(@budget_ms) / @frames }

pub fn Farm.allowance_by_deadline(self) -> Size { @less_reserve(@window_ms()) / @rounds() }

fn Farm.less_reserve(self, ms: Int) -> Int { ms * (100 - @reserve) / 100 }

// The smallest budget that would allow frames this long. What caps need can be too large for an
// Int.
pub fn Farm.budget_needed_ms(self, frame_ms: Size) -> i128 {
  claim every budget_ms: Int {
    (100 * @frames * frame_ms <= (100 - @reserve) * budget_ms) == (budget_ms >= result)
  }

  @plus_reserve(i128(frame_ms) * @frames)
}

// The shortest time until the deadline that would allow frames this long.
pub fn Farm.window_needed_ms(self, frame_ms: Size) -> i128 {
  claim every window_ms: Int {
    (100 * @rounds() * frame_ms <= (100 - @reserve) * window_ms) == (window_ms >= result)
  }

  @plus_reserve(i128(frame_ms) * @rounds())
}

// It's rounded up.
fn Farm.plus_reserve(self, ms: i128) -> i128 { (ms * 100 + 99 - @reserve) / (100 - @reserve) }
