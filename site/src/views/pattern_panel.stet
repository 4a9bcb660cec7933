// The dozen patterns, to choose from.
import ../rules/spectrum { Rank }
import ../rules/tuning { Tuning }
import ../state/tray
import ../state/tuner
import ./blender { Blender }
import ./plate_canvas { PlateCanvas }

pub view PatternPanel() {
  <section class="step" aria-labelledby="pattern-title">
    <header>
      <h2 id="pattern-title">"Choose a pattern"</h2>
      <small class="muted">
        if tuner.is_current { "low to high" } else { "working them out…" }
      </small>
    </header>
    <ol class="patterns" class.stale={not tuner.is_current}>
      for rank in 0..spectrum.pattern_count {
        <li>
          if tuner.latest is some(tuning) { <Thumbnail tuning={tuning} rank={rank}/> }
        </li>
      }
    </ol>
    if tuner.latest is some(tuning) { <Blender tuning={tuning}/> }
  </section>
}

fn strike(rank: Rank) {
  tuner.choose(rank)
  tray.knock()
}

view Thumbnail(tuning: Tuning, rank: Rank) {
  pattern = tuning.spectrum.patterns[rank]

  <button
    class="plain tile"
    class.blended={tuning.blend?.partner == rank}
    aria-label="Pattern {rank + 1}"
    aria-describedby="hertz-{rank}"
    aria-pressed={tuning.chosen == rank}
    on.click={strike(rank)}
  >
    <PlateCanvas
      plate={tuning.spectrum.plate}
      heights={copy pattern.heights}
      look={:thumbnail}
      size={160}
    />
    <span class="rank">"{rank + 1}"</span>
    <span class="hertz" id="hertz-{rank}">"{pattern.hertz} Hz"</span>
  </button>
}
