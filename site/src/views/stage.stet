// The full-size plate.
import browser
import icons { Icon }
import ../paint/plate_picture
import ../paint/sand_picture
import ../state/bench
import ../state/hum
import ../state/toolbox
import ../state/tray
import ../state/tuner
import ./hand_layer { HandLayer }
import ./plate_canvas { PlateCanvas }

pub view Stage() {
  <section class="scene" aria-label="The plate">
    <div class="heading">
      <p class="caption">{tuner.latest?.caption() else "Tuning the plate…"}</p>
      <button
        class="ghost icon small"
        aria-label="Sound"
        data-tip="Hear it ring"
        aria-pressed={hum.is_on}
        on.click={toggle_sound()}
      >
        <Icon name={if hum.is_on { icons.volume_2 } else { icons.volume_x }}/>
      </button>
    </div>
    <div class="stage">
      <PlateCanvas
        id="plate"
        plate={bench.plate}
        heights={tuner.heights}
        look={:full_size}
        size={1200}
      />
      <SandCanvas/>
      if toolbox.tool is :pin | :move | :remove { <PinCanvas/> }
      <HandLayer/>
    </div>
  </section>
}

fn toggle_sound() {
  hum.toggle()
  if hum.is_on { tray.disturb() }
}

view SandCanvas() {
  var easel: sand_picture.Easel? = none

  task paint {
    restart on @easel, tray.frame

    if @easel is some(easel) { easel.paint(tray.pile.grains, tray.falls) }
  }

  <canvas
    id="sand"
    width={sand_picture.size}
    height={sand_picture.size}
    aria-hidden="true"
    on.mount={@easel = sand_picture.Easel.of(element)}
  ></canvas>
}

// Sand gathers on a pin, and would hide it from the tools that need to find it.
view PinCanvas() {
  var target: HTMLCanvasElement? = none

  task paint {
    restart on @target, bench.plate

    if @target is some(target) { plate_picture.paint_raised_pins(target, bench.plate) }
  }

  <canvas width="1200" height="1200" aria-hidden="true" on.mount={@target = element}></canvas>
}
