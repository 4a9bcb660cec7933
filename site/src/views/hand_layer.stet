// The clear layer over the plate, which hears the pointer and the keys and shows where they aim.
import ../rules/grid { Point }
import ../rules/sand
import ../state/hand

pub view HandLayer() {
  <svg
    id="hand"
    viewBox="0 0 {grid.width} {grid.width}"
    role="application"
    aria-label="The plate. Aim with the arrow keys, and press Enter to use the tool."
    tabindex="0"
    on.pointerdown={
      if event.button == 0 and not event.ctrl { hand.press(event.id, on_grid(event)) }
    }
    on.pointermove={hand.move(event.id, on_grid(event))}
    on.pointerup={hand.release(event.id)}
    on.pointercancel={hand.release(event.id)}
    on.pointerleave={hand.withdraw()}
    on.blur={hand.withdraw()}
    on.keydown={steer(event)}
  >
    if hand.aim is some(aim) {
      <circle class="spout" cx={aim.x} cy={aim.y} r={sand.stream_radius}/>
    }
  </svg>
}

fn on_grid(event: PointerEvent) -> Point {
  Point { x: event.x, y: event.y } * (grid.width / event.width)
}

fn steer(event: KeyEvent) {
  stride = if event.shift { 5.0 } else { 1.0 }
  match event.key {
    "ArrowLeft" => hand.nudge(-stride, 0.0)
    "ArrowRight" => hand.nudge(stride, 0.0)
    "ArrowUp" => hand.nudge(0.0, -stride)
    "ArrowDown" => hand.nudge(0.0, stride)
    "Enter" | " " => hand.use_tool()
    else => return
  }

  event.prevent_default()
}
