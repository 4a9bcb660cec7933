// Paints a print on its sheet of paper. Lengths are hundredths of the sheet's width.
import browser
import math { tau }
import ../rules/print { Layer, Paper, Print }
import ../rules/sand { Grain, Pigment }
import ./pixels { Color }
import ./plate_picture
import ./sand_picture

const width = 100.0
const height = 120.0
const margin = 10.0
const serif = `"Iowan Old Style", "Palatino Linotype", Palatino, Georgia, serif`

table stock(paper: Paper) -> Str {
  :charcoal => "#181716"
  :indigo   => "#141f42"
  :cream    => "#f3ead6"
}

table ink(paper: Paper) -> Str {
  :charcoal or :indigo => "#e9dfc9"
  :cream               => "#3a3028"
}

// The sand's own colors would be lost on pale paper, so there each prints as a deeper one.
table deep_code(pigment: Pigment) -> Int {
  :ivory   => 0x3a3028
  :saffron => 0xc9820a
  :coral   => 0xcf3f22
  :rose    => 0xb83a7a
  :sky     => 0x1f66ad
  :jade    => 0x12805c
}

// The canvas has to be five wide to six high.
pub fn paint(canvas: HTMLCanvasElement, sheet: Print) {
  pen = canvas.get_context("2d") else return
  scale = F64(canvas.width) / width
  pen.set_transform(scale, 0, 0, scale, 0, 0)
  paint_paper(pen, sheet.paper)

  // In a miniature, a few large grains stand for many small ones.
  stride = if canvas.width < 500 { 12 } else { 1 }
  pen.save()
  pen.translate(margin, margin)
  for layer in sheet.layers { paint_plate(pen, layer) }
  for layer in sheet.layers { paint_grains(pen, layer.grains(), sheet.paper, stride) }
  pen.restore()
  paint_captions(pen, sheet)
}

fn paint_paper(pen: CanvasRenderingContext2D, paper: Paper) {
  pen.global_alpha = 1
  pen.fill_style = stock(paper)
  pen.fill_rect(0, 0, width, height)
  pen.fill_style = ink(paper)
  pen.stroke_style = ink(paper)
  pen.global_alpha = 0.3
  pen.line_width = 0.12
  pen.stroke_rect(4, 4, width - 8.0, height - 8.0)
}

fn paint_plate(pen: CanvasRenderingContext2D, layer: Layer) {
  edges = Path2D(plate_picture.edge_path(layer.plate))
  pen.global_alpha = 0.03
  pen.fill(edges, :evenodd)
  pen.global_alpha = 0.3
  pen.stroke(edges)
  for pin in layer.plate.standing_pins() {
    pen.begin_path()
    pen.arc(pin.column, pin.row, 0.7, 0, tau)
    pen.stroke()
  }
}

fn paint_grains(pen: CanvasRenderingContext2D, grains: [Grain], paper: Paper, stride: Int) {
  radius = 0.085 * F64(stride).sqrt()
  for i in 0..grains.size by stride {
    grain = grains[i]
    if i == 0 or grain.pigment != grains[i - stride].pigment {
      pen.fill_style = color_on(paper, grain.pigment)
    }

    glint = sand_picture.glint(grain)
    pen.global_alpha = 0.6 + 0.4 * glint
    pen.begin_path()
    pen.arc(grain.at().x, grain.at().y, radius * (0.75 + 0.6 * glint), 0, tau)
    pen.fill()
  }
}

fn color_on(paper: Paper, pigment: Pigment) -> Text {
  color = if paper == :cream {
    Color.hex(deep_code(pigment))
  } else {
    sand_picture.color_of(pigment)
  }

  "rgb({color.red} {color.green} {color.blue})"
}

fn paint_captions(pen: CanvasRenderingContext2D, sheet: Print) {
  line_height = 3.8
  var y = 103.0 - line_height * F64(sheet.layers.size) / 2.0
  pen.text_align = :center
  pen.global_alpha = 0.9
  pen.font = "italic 2.9px {serif}"
  for layer in sheet.layers {
    pen.fill_text(layer.caption, width / 2.0, y)
    y += line_height
  }

  pen.global_alpha = 0.65
  pen.font = "2px {serif}"
  pen.fill_text(
    "{sheet.grain_count().with_noun("grain", "grains")} of sand on a trembling plate",
    width / 2.0,
    y + 0.5,
  )
}
