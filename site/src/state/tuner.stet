// Works out the plate's patterns, and tunes them to the choice that's on the bench.
import worker
import ../rules/spectrum { Rank, Spectrum }
import ../rules/tuning { Blend, Choice, Tuning }
import ./bench

// The latest patterns to have been worked out. For a moment after a change, they're the old
// plate's.
var solved: Frozen<Spectrum>? = none
pub live is_current = @solved is some(solved) and solved.plate == bench.plate
pub live latest = @solved.map(patterns => Tuning.of(patterns, bench.shown_choice))
pub live heights = @latest?.heights()

// This lets each answer finish, rather than restarting, so that patterns keep coming while a dial
// is being turned. It starts over only when a whole figure comes back, since an answer for an
// earlier plate could end that figure's blend.
task solve {
  restart on bench.comebacks_begun

  loop {
    patterns = await bench_patterns()
    bench.settle(Tuning.of(patterns, bench.choice).choice())
    @solved = patterns
    await until not @is_current
  }
}

fn bench_patterns() -> Frozen<Spectrum> {
  if @is_current and @solved is some(solved) { return solved }
  plate = bench.plate
  Frozen.of(await worker.run(() => Spectrum.of(plate)) else Spectrum.of(plate))
}

// Drives the plate at this pattern alone.
pub fn choose(rank: Rank) { bench.choose(Choice { chosen: rank }) }

// This and `end_blend` return whether they did it. Neither does during a comeback, since the blend
// that's showing is then another figure's.
pub fn set_blend(blend: Blend) -> ignorable Bool {
  is_offered = @latest?.offers(blend.partner) else false
  if bench.is_coming_back or not is_offered { return false }
  bench.choose(Choice { ..bench.choice, blend })
  true
}

pub fn end_blend() -> Bool {
  if bench.is_coming_back { return false }
  choose(bench.choice.chosen)
  true
}
