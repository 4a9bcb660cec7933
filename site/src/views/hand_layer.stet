// The clear layer over the plate, which hears the pointer and the keys and shows where they aim.
import ../rules/grid { Point }
import ../rules/plate { Mark }
import ../rules/sand
import ../state/bench
import ../state/carrying { Carry }
import ../state/hand
import ../state/toolbox

pub view HandLayer() {
  <svg
    id="hand"
    viewBox="0 0 {grid.width} {grid.width}"
    role="application"
    aria-label="The plate. Aim with the arrow keys, and press Enter to use the tool."
    tabindex="0"
    on.pointerdown={
      if event.button == 0 and not event.ctrl { hand.pointer_down(event.id, on_grid(event)) }
    }
    on.pointermove={hand.pointer_move(event.id, on_grid(event))}
    on.pointerup={hand.pointer_up(event.id, on_grid(event))}
    on.pointercancel={hand.pointer_cancel(event.id)}
    on.pointerleave={hand.withdraw()}
    on.blur={hand.lose_focus()}
    on.keydown={steer(event)}
  >
    <Stranded/>
    if hand.aim is some(aim) { <Sights aim={aim}/> }
  </svg>
}

// The marks that the dials have left no room for.
view Stranded() {
  outline = bench.plate.shape.outline()

  for i, mark in bench.plate.marks() key i {
    if not mark.fits(outline) { <Ring mark={mark} class="stranded"/> }
  }
}

view Sights(aim: Point) {
  if toolbox.tool == :pour {
    <circle class="spout" cx={aim.x} cy={aim.y} r={sand.stream_radius}/>
  }
  <circle class="dot" cx={aim.x} cy={aim.y} r="0.25"/>
  if carrying.carry is some(carry) {
    <Ring mark={carry.mark} class="taken"/>
    <Landing carry={carry}/>
  } else {
    for i, mark in toolbox.targets(aim) key i { <Ring mark={mark} class={ring_class(mark)}/> }
  }
}

fn ring_class(target: Mark) -> Literal {
  if toolbox.tool == :move { return "taken" }
  if toolbox.tool != :remove and bench.plate.refusal(target) is none {
    "welcome"
  } else {
    "unwelcome"
  }
}

// Where the mark that's carried would land.
view Landing(carry: Carry) {
  center = carry.mark.center().shifted(carry.shift)

  <circle
    cx={center.x}
    cy={center.y}
    r={carry.mark.radius()}
    class={if carry.can_land() { "welcome" } else { "unwelcome" }}
  />
}

view Ring(mark: Mark, ...circle) {
  <circle cx={mark.center().x} cy={mark.center().y} r={mark.radius()} .../>
}

fn on_grid(event: PointerEvent) -> Point {
  Point { x: event.x, y: event.y } * (grid.width / event.width)
}

fn steer(event: KeyEvent) {
  stride = if event.shift { 5.0 } else { 1.0 }
  match event.key {
    "ArrowLeft" => hand.nudge(-stride, 0.0)
    "ArrowRight" => hand.nudge(stride, 0.0)
    "ArrowUp" => hand.nudge(0.0, -stride)
    "ArrowDown" => hand.nudge(0.0, stride)

    // A key that's held would pick a mark up and put it down, over and over.
    "Enter" | " " if event.repeat and toolbox.tool == :move => {}
    "Enter" | " " => hand.press_key()
    else => return
  }

  event.prevent_default()
}
