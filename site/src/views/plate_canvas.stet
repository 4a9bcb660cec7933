import browser
import ../paint/plate_picture { Style }
import ../rules/grid { Field }
import ../rules/plate { Plate }

pub view PlateCanvas(plate: Plate, heights: Field?, look: Style, size: Int, ...canvas) {
  var target: HTMLCanvasElement? = none

  task paint {
    restart on @target, plate, heights

    if @target is some(target) { plate_picture.paint(target, plate, heights, look) }
  }

  <canvas width={size} height={size} aria-hidden="true" on.mount={@target = element} ...></canvas>
}
