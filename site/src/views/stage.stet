// The full-size plate.
import ../state/bench
import ../state/tuner
import ./plate_canvas { PlateCanvas }

pub view Stage() {
  <p class="caption">{tuner.latest?.caption() else "Tuning the plate…"}</p>
  <div class="stage">
    <PlateCanvas
      id="plate"
      plate={bench.plate}
      heights={tuner.heights}
      look={:full_size}
      size={1200}
    />
  </div>
}
