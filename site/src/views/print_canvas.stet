import browser
import ../paint/print_picture
import ../rules/print { Print }

pub view PrintCanvas(sheet: Print, size: Int, ...canvas) {
  var target: HTMLCanvasElement? = none

  task paint {
    restart on @target, sheet

    if @target is some(target) { print_picture.paint(target, sheet) }
  }

  <canvas
    width={size}
    height={size * 6 / 5}
    role="img"
    aria-label={sheet.layers.map(layer => layer.caption).join(", under ")}
    on.mount={@target = element}
    ...
  ></canvas>
}
