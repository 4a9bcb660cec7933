// Which tool is in hand, and its settings.
import ../rules/grid { Node, Point }
import ../rules/plate { Hole, HoleSize, Mark }
import ../rules/repeat { Repeat }
import ./bench
import ./carrying
import ./marking
import ./pouring

pub type Tool = pour | punch | pin | move | remove

pub var tool = Tool.pour
pub var hole_size = HoleSize.medium
pub var repetition = Repeat.once

pub fn choose_tool(choice: Tool) {
  @tool = choice
  stop_work()
  marking.clear_refusal()
}

pub fn choose_hole_size(choice: HoleSize) { @hole_size = choice }
pub fn choose_repetition(choice: Repeat) { @repetition = choice }

// Ends any pour, and calls off any move.
pub fn stop_work() {
  pouring.stop()
  carrying.call_off()
}

// The marks that the tool would add, pick up or remove, if it were used here.
pub fn targets(at: Point) -> List<Mark> {
  node = Node.nearest(at)
  sides = bench.plate.shape.sides
  match @tool {
    :pour => []
    :punch => @repetition.copies(:hole(Hole { center: node.point(), size: @hole_size }), sides)
    :pin => @repetition.copies(:pin(node), sides)
    :move | :remove => if bench.plate.mark_at(at) is some(mark) { [mark] } else { [] }
  }
}
