// Paints a plate, tinted warm where it swings up and cool where it swings down.
import browser
import math { tau }
import ../rules/grid { Field, Point, Sample }
import ../rules/plate { Plate }
import ./pixels { Color }

const slate = Color.hex(0x272a31)
const warm = Color.hex(0x5b3a35)
const cool = Color.hex(0x24475c)
const chalk = Color.hex(0xf3e6c8)

// This is under half the least distance between two pins.
const collar_radius = 1.6

// A thumbnail has its still lines drawn in. On the full-size plate, that's left to the sand.
pub table Style | resolution: Int | has_lines: Bool | tint: F64 | boldness: F64 {
  full_size     | 160             | false           | 0.6       | 1.0
  thumbnail     | 160             | true            | 1.0       | 2.2
}

pub fn paint(canvas: HTMLCanvasElement, plate: Plate, heights: Field?, style: Style) {
  pen = wipe(canvas) else return
  edges = Path2D(edge_path(plate))
  pen.save()
  pen.clip(edges, :evenodd)
  pen.draw_image(face(heights else Field.from(_ => 0.0), style), 0, 0, grid.width, grid.width)
  pen.restore()

  pen.line_join = :round
  pen.stroke_style = "#6b717d"
  pen.line_width = 0.18 * style.boldness
  pen.stroke(edges)
  if plate.rim == :clamped { paint_clamp(pen, plate, style) }
  paint_pins(pen, plate, style)
}

// Paints the pins alone, to go over the sand. A dark collar sets each one off from any color.
pub fn paint_raised_pins(canvas: HTMLCanvasElement, plate: Plate) {
  pen = wipe(canvas) else return
  pen.fill_style = "#100f0e"
  for pin in plate.standing_pins() {
    pen.begin_path()
    pen.arc(pin.column, pin.row, collar_radius, 0, tau)
    pen.fill()
  }

  paint_pins(pen, plate, :full_size)
}

// Returns a pen that measures in cells.
fn wipe(canvas: HTMLCanvasElement) -> CanvasRenderingContext2D? {
  pen = try canvas.get_context("2d")
  scale = F64(canvas.width) / grid.width
  pen.set_transform(scale, 0, 0, scale, 0, 0)
  pen.clear_rect(0, 0, grid.width, grid.width)
  pen
}

// The rim and the open holes, as an SVG path.
pub fn edge_path(plate: Plate) -> Text {
  var path = rim_path(plate)
  for hole in plate.open_holes() {
    radius = hole.size.radius
    path += "M{hole.center.x - radius} {hole.center.y}"
    for across in [2.0 * radius, -2.0 * radius] { path += "a{radius} {radius} 0 0 0 {across} 0" }
  }

  path
}

fn rim_path(plate: Plate) -> Text {
  corners = plate.shape.outline().points.map(it => "{it.x.to_fixed(2)} {it.y.to_fixed(2)}")
  "M{corners.join("L")}Z"
}

fn face(heights: Field, style: Style) -> OffscreenCanvas {
  size = style.resolution
  step = grid.width / F64(size)
  image = ImageData(size, size)
  image.data.update(bytes => {
    for pixel in 0..size * size {
      point = Point { x: (F64(pixel % size) + 0.5) * step, y: (F64(pixel / size) + 0.5) * step }
      pixels.set_pixel(edit bytes, pixel, shade(heights.sample(point), style))
    }
  })

  pixels.canvas_of(image)
}

fn shade(ground: Sample, style: Style) -> Color {
  swing = ground.value.abs()
  tinted = slate.toward(if ground.value > 0.0 { warm } else { cool }, style.tint * swing)
  if not style.has_lines { return tinted }

  // Dividing by the slope gives the distance to the still line, so all lines come out equally wide.
  distance = swing / (ground.slope.length() + 0.002)
  tinted.toward(chalk, (2.0 - 2.0 * distance).clamp(0.0, 1.0))
}

fn paint_clamp(pen: CanvasRenderingContext2D, plate: Plate, style: Style) {
  brass = pen.create_linear_gradient(0, 0, grid.width, grid.width)
  brass.add_color_stop(0, "#c79f56")
  brass.add_color_stop(1, "#5d4520")
  pen.stroke_style = brass
  pen.line_width = 0.9 * style.boldness
  pen.stroke(Path2D(rim_path(plate)))
}

fn paint_pins(pen: CanvasRenderingContext2D, design: Plate, style: Style) {
  radius = plate.pin_radius * style.boldness
  for pin in design.standing_pins() {
    Point { x, y } = pin.point()
    dome = pen.create_radial_gradient(x - radius / 3.0, y - radius / 3.0, 0, x, y, radius)
    dome.add_color_stop(0, "#fff3cf")
    dome.add_color_stop(0.5, "#e2b25a")
    dome.add_color_stop(1, "#6f4f1c")
    pen.fill_style = dome
    pen.begin_path()
    pen.arc(x, y, radius, 0, tau)
    pen.fill()
  }
}
