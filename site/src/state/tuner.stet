// The plate's patterns, and the choice among them.
import worker
import widgets/toasts
import ../rules/spectrum { Rank, Spectrum }
import ../rules/tuning { Blend, Tuning }
import ./bench

// The latest patterns to have been worked out. For a moment after a change, they're the old
// plate's.
pub var latest: Tuning? = none
pub live is_current = @latest is some(latest) and latest.spectrum.plate == bench.plate
pub live heights = @latest?.heights()

// This lets each answer finish, rather than restarting, so that patterns keep coming while a dial
// is being turned. It starts over only when a whole figure comes back, since an answer for an
// earlier plate could end that figure's blend.
task solve {
  restart on bench.comebacks

  if tune(await patterns()) is some(lost) {
    bench.drop_empty_step()
    explain(lost)
  }

  loop {
    await until not @is_current
    _ = tune(await patterns())
  }
}

fn patterns() -> Spectrum {
  if @is_current and @latest is some(latest) { return latest.spectrum }
  plate = bench.plate
  await worker.run(() => Spectrum.of(plate)) else Spectrum.of(plate)
}

// Returns the blend that had to end, if these patterns don't offer it.
fn tune(take spectrum: Spectrum) -> Blend? {
  wanted = bench.choice
  tuning = Tuning.of(spectrum, wanted)
  bench.choose(tuning.choice())
  @latest = tuning
  if bench.choice == wanted { none } else { wanted.blend }
}

fn explain(lost: Blend) {
  (own, other) = (bench.choice.chosen + 1, lost.partner + 1)
  reason = if own == other {
    "A pattern can't blend with itself"
  } else {
    "Nos. {own} and {other} don't match closely enough to blend"
  }

  toasts.show("{reason}, so No. {own} is shown alone.", kind: :warning, duration: 10s)
}

pub fn choose(rank: Rank) {
  if edit @latest is some(latest) {
    latest.choose(rank)
    bench.choose(latest.choice())
  }
}

pub fn set_blend(blend: Blend) {
  if edit @latest is some(latest) {
    latest.set_blend(blend)
    bench.choose(latest.choice())
  }
}
