// The controls for blending the chosen pattern with one whose frequency nearly matches.
import icons { Icon }
import ../rules/spectrum { Rank }
import ../rules/tuning { Blend, Tuning, match_percent }
import ../state/bench
import ../state/tray
import ../state/tuner

pub view Blender(tuning: Tuning) {
  partners = tuning.partners()

  <div class="blender" class.stale={bench.is_coming_back}>
    if partners.is_empty() {
      <p class="hint">
        "No. {tuning.chosen + 1} stands alone. Patterns blend only if their frequencies are within "
        "{match_percent}% of each other."
      </p>
    } else {
      <div class="offers">
        "Blend with"
        for partner in partners {
          <button
            class="small"
            aria-label="Blend with No. {partner + 1}"
            aria-pressed={tuning.blend?.partner == partner}
            on.click={toggle(tuning, partner)}
          >
            "No. {partner + 1}"
          </button>
        }
      </div>
      if tuning.blend is some(blend) {
        <Mixer blend={blend}/>
      } else {
        <p class="hint">"They nearly match, so they can ring together."</p>
      }
    }
  </div>
}

fn toggle(tuning: Tuning, partner: Rank) {
  is_blended = tuning.blend?.partner == partner
  has_changed = if is_blended { tuner.end_blend() } else { tuner.set_blend(Blend { partner }) }
  if has_changed { tray.knock() }
}

fn flip(blend: Blend) {
  if tuner.set_blend(Blend { ..blend, is_flipped: not blend.is_flipped }) { tray.knock() }
}

view Mixer(blend: Blend) {
  <div class="mixer">
    <input
      type="range"
      aria-label="Mix"
      min="0"
      max="100"
      value={blend.share}
      on.input={tuner.set_blend(Blend { ..blend, share: value })}
    />
    <span class="hint share">"{blend.share}% No. {blend.partner + 1}"</span>
    <button
      class="small"
      aria-pressed={blend.is_flipped}
      data-tip="Swing them against each other"
      on.click={flip(blend)}
    >
      <Icon name={icons.arrow_up_down}/>"Flip"
    </button>
  </div>
}
