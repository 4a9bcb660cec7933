// A rotary dial. A slider that's out of sight gives it a keyboard and a screen reader's name.
import ../rules/outline { Dial }

// The needle swings this many degrees to each side of straight up.
const sweep = 135.0

pub view Knob(dial: Dial, setting: Int, on.turn: Int, on.release) {
  // The pointer that's turning it.
  var grip: Int? = none

  fn grab(event: PointerEvent) {
    if event.button != 0 { return }
    on.release()
    @grip = event.id
    if pointer_angle(event) is some(angle) { on.turn(setting_at(dial, angle)) }
  }

  fn drag(event: PointerEvent) {
    if @grip != event.id { return }
    angle = pointer_angle(event) else return

    // A hand that goes on past the bottom leaves the needle against its stop.
    current = angle_of(dial, setting)
    is_past_stop = (angle - current).abs() > 180.0
    on.turn(setting_at(dial, if is_past_stop { sweep.copysign(current) } else { angle }))
  }

  fn let_go() {
    @grip = none
    on.release()
  }

  needle = angle_of(dial, setting)
  rest = angle_of(dial, max(dial.low, 0))

  <div class="knob">
    <input
      class="sr-only"
      type="range"
      aria-label={dial.label}
      min={dial.low}
      max={dial.high}
      value={setting}
      on.input={on.turn(value)}
      on.blur={on.release()}
    />
    <svg
      id="knob-{dial.name}"
      viewBox="-30 -30 60 60"
      aria-hidden="true"
      on.pointerdown={grab(event)}
      on.pointermove={drag(event)}
      on.pointerup={let_go()}
      on.pointercancel={let_go()}
    >
      <path class="track" d={arc(-sweep, sweep)}/>
      <path class="level" d={arc(min(rest, needle), max(rest, needle))}/>
      <g transform="rotate({needle})">
        <circle class="milling" r="18.5"/>
        <circle class="cap" r="17"/>
        <path class="needle" d="M0 -7V-14"/>
      </g>
    </svg>
    <span aria-hidden="true">"{dial.label} " <b>"{setting}"</b></span>
  </div>
}

fn angle_of(dial: Dial, setting: Int) -> F64 {
  sweep * (2.0 * F64(setting - dial.low) / F64(dial.high - dial.low) - 1.0)
}

// A dial that turns both ways catches at zero, which a hand would otherwise seldom hit.
fn setting_at(dial: Dial, angle: F64) -> Int {
  exact = F64(dial.low) + F64(dial.high - dial.low) * (angle / sweep + 1.0) / 2.0
  if dial.low < 0 and exact.abs() < 6.0 { return 0 }
  exact.round().to_int_clamped(dial.low, dial.high)
}

// Right over the knob's middle, a pointer has no angle to speak of.
fn pointer_angle(event: PointerEvent) -> F64? {
  (right, up) = (event.x - event.width / 2.0, event.height / 2.0 - event.y)
  if right.hypot(up) < 8.0 { none } else { right.atan2(up).to_degrees() }
}

fn arc(from: F64, to: F64) -> Text {
  "M{on_track(from)}A26 26 0 {if to - from > 180.0 { 1 } else { 0 }} 1 {on_track(to)}"
}

fn on_track(angle: F64) -> Text {
  "{(26.0 * angle.to_radians().sin()).to_fixed(2)} {(-26.0 * angle.to_radians().cos()).to_fixed(2)}"
}
