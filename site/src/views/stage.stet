// The full-size plate.
import browser
import ../paint/sand_picture
import ../state/bench
import ../state/tray
import ../state/tuner
import ./hand_layer { HandLayer }
import ./plate_canvas { PlateCanvas }

pub view Stage() {
  <p class="caption">{tuner.latest?.caption() else "Tuning the plate…"}</p>
  <div class="stage">
    <PlateCanvas
      id="plate"
      plate={bench.plate}
      heights={tuner.heights}
      look={:full_size}
      size={1200}
    />
    <SandCanvas/>
    <HandLayer/>
  </div>
}

view SandCanvas() {
  var easel: sand_picture.Easel? = none

  task paint {
    restart on @easel, tray.frame

    if @easel is some(easel) { easel.paint(tray.pile.grains, tray.falls) }
  }

  <canvas
    id="sand"
    width={sand_picture.size}
    height={sand_picture.size}
    aria-hidden="true"
    on.mount={@easel = sand_picture.Easel.of(element)}
  ></canvas>
}
