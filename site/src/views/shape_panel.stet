// The controls for the plate's outline and its rim.
import icons { Icon }
import ../paint/plate_picture
import ../rules/outline { Dial }
import ../rules/plate { Rim }
import ../rules/presets { Preset }
import ../state/bench
import ../state/tray
import ./choices { Choices }
import ./knob { Knob }

pub view ShapePanel() {
  live shape = bench.plate.shape

  <section class="step" aria-labelledby="shape-title">
    <header>
      <h2 id="shape-title">"Shape the plate"</h2>
      <button
        class="ghost icon small"
        aria-label="Undo"
        data-tip="Undo"
        disabled={not bench.can_undo}
        on.click={bench.step_back()}
      >
        <Icon name={icons.undo_2}/>
      </button>
      <button
        class="ghost icon small"
        aria-label="Redo"
        data-tip="Redo"
        disabled={not bench.can_redo}
        on.click={bench.step_forward()}
      >
        <Icon name={icons.redo_2}/>
      </button>
    </header>
    <div class="presets" role="group" aria-label="Plates to start from">
      for preset in Preset.all { <PresetButton preset={preset}/> }
    </div>
    <div class="dials">
      for dial in Dial.all {
        <Knob
          dial={dial}
          setting={@shape.setting(dial)}
          on.turn={bench.turn(dial, value)}
          on.release={bench.end_turn()}
        />
      }
    </div>
    <RimChoice/>
    if @shape.corners == 0 and @shape.petals == 0 {
      <p class="hint">"Sides and Twist show once there are Corners or Petals."</p>
    }
  </section>
}

fn load_preset(preset: Preset) {
  bench.change_to(preset.plate())
  tray.knock()
}

view PresetButton(preset: Preset) {
  live edges = plate_picture.edge_path(preset.plate())

  <button
    class="plain tile"
    aria-pressed={bench.plate == preset.plate()}
    on.click={load_preset(preset)}
  >
    <svg viewBox="0 0 80 80" aria-hidden="true"><path d={@edges}/></svg>
    {preset.label}
  </button>
}

fn choose_rim(rim: Rim) {
  var changed = bench.plate
  changed.rim = rim
  bench.change_to(changed)
}

view RimChoice() {
  <div class="setting">
    "Rim"
    <Choices title="Rim" items={Rim.all} chosen={bench.plate.rim} on.choose={choose_rim(value)}>
      view label(rim) { {rim.label} }
    </Choices>
  </div>
  <p class="hint">
    match bench.plate.rim {
      :clamped => "It's held still, so sand gathers there too."
      :free => "It flaps, and some sand hops over it."
    }
  </p>
}
