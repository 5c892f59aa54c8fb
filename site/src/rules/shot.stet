// A test frame and the farm that's to render it, and how long any counts would take there.
import ./count { Count }
import ./farm { Farm, fits }
import ./layers { Layer }
import ./pass { Pass, max_test_ms }

// The part of a frame's time that samples don't change, such as loading the scene.
pub type SetupMs = Int where 0 <= it <= max_test_ms

// The layers' caps count only if `moves_samples` is on.
pub data Shot { passes: List<Pass>, setup_ms: SetupMs, farm: Farm, moves_samples: Bool = false }
  where 1 <= passes.size <= Layer.all.size

pub fn Shot.test_ms(self) -> Int { @setup_ms + @passes.sum(pass => pass.test_ms) }

pub fn Shot.grain(self) -> F64 { @passes.sum(pass => pass.noise_at(pass.test_samples)).sqrt() }

// A frame's time with one sample in each layer.
pub fn Shot.least_ms(self) -> Int {
  claim result == @setup_ms + @passes.sum(pass => pass.test_ms.ceil_div(pass.test_samples))

  @setup_ms + @passes.sum(pass => pass.ms_at(1))
}

// Each layer with the fewest samples that keep its cap. It's none if a cap needs more samples than
// a layer may have.
pub fn Shot.at_caps(self) -> List<Count>? {
  claim (result is none) == @passes.any(pass => pass.samples_for_cap() is none)
  claim if result is some(counts) {
    counts.size == @passes.size and every i, count in counts {
      count.pass == @passes[i]
        and count.pass.samples_for_cap() == count.samples
        and count.most == count.pass.enough_samples()
    }
  }

  claim never panics
  claim terminates

  var counts = List<Count>()
  for pass in @passes {
    counts.push(Count { pass, samples: try pass.samples_for_cap(), most: pass.enough_samples() })
  }

  counts
}

pub fn Shot.capped_ms(self) -> Int? { @frame_ms(try @at_caps()) }

// Whether the fewest samples that a plan may have would fit.
pub spec fn Shot.is_possible(self) -> Bool {
  if not @moves_samples { return fits(@farm, @least_ms()) }
  @capped_ms() is some(frame_ms) and fits(@farm, frame_ms)
}

pub fn Shot.switched(self) -> Shot { Shot { ..self, moves_samples: not @moves_samples } }

pub fn Shot.needs_cuts(self) -> Bool {
  claim result == not fits(@farm, @setup_ms + @passes.sum(pass => pass.test_ms))

  @test_ms() > @farm.allowance_ms()
}

pub fn Shot.frame_ms(self, counts: [Count]) -> Int {
  proved require counts.size == @passes.size
  claim result == @setup_ms + counts.sum(it => it.ms())
  claim never panics
  claim terminates

  @setup_ms + counts.sum(it => it.ms())
}

// The time of all the frames added together.
pub fn Shot.farm_ms(self, counts: [Count]) -> Int {
  proved require counts.size == @passes.size, fits(@farm, @setup_ms + counts.sum(it => it.ms()))
  claim result == @farm.frames * (@setup_ms + counts.sum(it => it.ms()))
  claim result <= @farm.budget_ms
  claim never panics

  // The reserve is left unspent.
  claim 100 * (@farm.budget_ms - result) >= @farm.reserve * @farm.budget_ms

  @farm.frames * @frame_ms(counts)
}

// When the busiest machine is done.
pub fn Shot.finish(self, counts: [Count]) -> Moment {
  proved require counts.size == @passes.size, fits(@farm, @setup_ms + counts.sum(it => it.ms()))
  claim result.micros() - @farm.start.micros()
    == 1000 * @farm.rounds() * (@setup_ms + counts.sum(it => it.ms()))
  claim @farm.start < result <= @farm.deadline
  claim never panics

  // The reserve is left unspent.
  claim 100 * (@farm.deadline.micros() - result.micros())
    >= @farm.reserve * (@farm.deadline.micros() - @farm.start.micros())

  @farm.start + Duration.from_ms(@farm.rounds() * @frame_ms(counts))
}
