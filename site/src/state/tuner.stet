// The plate's patterns, and the choice among them.
import worker
import ../rules/spectrum { Rank, Spectrum }
import ../rules/tuning { Blend, Tuning }
import ./bench

// This is No. 11, which curves handsomely on the first plate, and has a twin to blend with.
const first_choice = 10

// The latest patterns to have been worked out. For a moment after a change, they're the old
// plate's.
pub var latest: Tuning? = none
pub live is_current = @latest is some(latest) and latest.spectrum.plate == bench.plate
pub live heights = @latest?.heights()

// This lets each answer finish, rather than restarting, so that patterns keep coming while a dial
// is being turned.
task solve {
  loop {
    await until not @is_current
    plate = bench.plate
    spectrum = await worker.run(() => Spectrum.of(plate)) else Spectrum.of(plate)
    @latest = match @latest {
      some(latest) => latest.moved_to(spectrum)
      none => Tuning(spectrum, first_choice)
    }
  }
}

pub fn choose(rank: Rank) {
  if edit @latest is some(latest) { latest.choose(rank) }
}

pub fn set_blend(blend: Blend) {
  if edit @latest is some(latest) { latest.set_blend(blend) }
}
