// The tools that work on the plate itself, with a line on how to use the one in hand.
import icons { Icon }
import ../rules/plate { HoleSize, Refusal }
import ../rules/repeat { Repeat }
import ../state/bench
import ../state/marking
import ../state/toolbox { Tool }
import ../state/tray
import ./choices { Choices }

pub view Toolbar() {
  <div class="toolbar">
    <Choices
      title="Tool"
      items={Tool.all}
      chosen={toolbox.tool}
      on.choose={toolbox.choose_tool(value)}
    >
      view label(tool) { <ToolLabel tool={tool}/> }
    </Choices>
    <p class="hint advice" class.refused={marking.refusal is not none} role="status">
      if marking.refusal is some(refusal) {
        {excuse(refusal, toolbox.tool)}
      } else if toolbox.tool == :pour and tray.is_full {
        "The plate can't hold any more. Tip it off to start afresh."
      } else {
        {advice(toolbox.tool)}
      }
    </p>
    <div class="options"><Options/></div>
  </div>
}

view ToolLabel(tool: Tool) {
  match tool {
    :pour => { <Icon name={icons.hourglass}/>"Pour" }
    :punch => { <Icon name={icons.circle_dashed}/>"Punch" }
    :pin => { <Icon name={icons.pin}/>"Pin" }
    :move => { <Icon name={icons.move}/>"Move" }
    :remove => { <Icon name={icons.eraser}/>"Remove" }
  }
}

view Options() {
  if toolbox.tool == :punch {
    <Choices
      title="Hole size"
      items={HoleSize.all}
      chosen={toolbox.hole_size}
      on.choose={toolbox.choose_hole_size(value)}
    >
      view label(size) { {size.label} }
    </Choices>
  }
  if toolbox.tool is :punch | :pin {
    <Choices
      title="Repeat"
      items={Repeat.all}
      chosen={toolbox.repetition}
      on.choose={toolbox.choose_repetition(value)}
    >
      view label(choice) { {choice.label} }
    </Choices>
  }
  if toolbox.tool == :remove {
    <button
      class="small"
      disabled={bench.plate.marks().is_empty()}
      on.click={marking.remove(bench.plate.marks())}
    >
      "Remove them all"
    </button>
  }
}

table advice(tool: Tool) -> Str {
  :pour   => "Press and drag over the plate to pour sand."
  :punch  => "Press on the plate to punch a hole. Sand falls through it."
  :pin    => "Press on the plate to pin that point. It stays still in every pattern."
  :move   => "Drag a hole or a pin to move it. Escape calls it off."
  :remove => "Press on a hole to mend it, or on a pin to pull it out."
}

fn excuse(refusal: Refusal, tool: Tool) -> Text {
  match refusal {
    :off_plate if tool == :move => "That's too near the edge, so it stays put."
    :crowded if tool == :move => "That's too near another hole or pin, so it stays put."
    :off_plate => "One didn't fit. Try farther from the edge."
    :crowded => "One didn't fit. Try farther from the other holes and pins."
    :too_many_holes => "A plate takes {plate.max_holes} holes at most."
    :too_many_pins => "A plate takes {plate.max_pins} pins at most."
  }
}
