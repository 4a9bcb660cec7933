// The plate's patterns, and the choice among them.
import worker
import widgets/toasts
import ../rules/spectrum { Rank, Spectrum }
import ../rules/tuning { Blend, Tuning }
import ./bench

// The latest patterns to have been worked out. For a moment after a change, they're the old
// plate's.
pub var latest: Tuning? = none
pub live is_current = @latest is some(latest) and latest.spectrum.plate == bench.plate
pub live heights = @latest?.heights()

// How far bench.comebacks had counted when the latest patterns came.
var comebacks_answered = 0
pub live is_coming_back = @comebacks_answered != bench.comebacks

// This lets each answer finish, rather than restarting, so that patterns keep coming while a dial
// is being turned. It starts over only when a whole figure comes back, since an answer for an
// earlier plate could end that figure's blend.
task solve {
  restart on bench.comebacks

  if tune(await patterns()) is some(lost) {
    bench.drop_empty_step()
    explain(lost)
  }

  loop {
    await until not @is_current
    _ = tune(await patterns())
  }
}

fn patterns() -> Spectrum {
  if @is_current and @latest is some(latest) { return latest.spectrum }
  plate = bench.plate
  await worker.run(() => Spectrum.of(plate)) else Spectrum.of(plate)
}

// Returns the blend that had to end, if these patterns don't offer it.
fn tune(take spectrum: Spectrum) -> Blend? {
  wanted = bench.choice
  tuning = Tuning.of(spectrum, wanted)
  bench.choose(tuning.choice())
  @latest = tuning
  @comebacks_answered = bench.comebacks
  if bench.choice == wanted { none } else { wanted.blend }
}

fn explain(lost: Blend) {
  (own, other) = (bench.choice.chosen + 1, lost.partner + 1)
  reason = if own == other {
    "A pattern can't blend with itself"
  } else {
    "Nos. {own} and {other} don't match closely enough to blend"
  }

  toasts.show("{reason}, so No. {own} is shown alone.", kind: :warning, duration: 10s)
}

pub fn choose(rank: Rank) {
  if edit @latest is some(latest) {
    latest.choose(rank)
    bench.choose(latest.choice())
  }
}

// With none, this ends the blend. It does nothing and returns false while a figure is coming back,
// since the blend that's showing is then another figure's.
pub fn set_blend(blend: Blend?) -> ignorable Bool {
  if @is_coming_back { return false }
  if edit @latest is some(latest) {
    if blend is some(wanted) { latest.set_blend(wanted) } else { latest.choose(latest.chosen) }
    bench.choose(latest.choice())
  }

  true
}
