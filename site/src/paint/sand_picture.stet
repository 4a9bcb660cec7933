// Paints the sand on the plate. There are too many grains to draw as shapes in every frame.
import browser
import ../rules/grid { Point }
import ../rules/sand { Grain, Pigment }
import ../state/tray { Fall }
import ./pixels { Color }

// The canvas's width and height, in pixels.
pub const size = 1120

// How far a spilled grain is seen to drop.
const fall_height = 5.0

table color_code(pigment: Pigment) -> Int {
  :ivory   => 0xf6ecd6
  :saffron => 0xf7bd4f
  :coral   => 0xf4714f
  :rose    => 0xee86b7
  :sky     => 0x6cbcf5
  :jade    => 0x5fd3a6
}

pub fn color_of(pigment: Pigment) -> Color { Color.hex(color_code(pigment)) }

// How much light a grain catches, from 0 to 1. The low bits of its weight are as good as random.
pub fn glint(grain: Grain) -> F64 { F64(grain.weight % 16) / 15.0 }

// A canvas, with a buffer of pixels that lasts from frame to frame.
pub type Easel { pen: CanvasRenderingContext2D, image: ImageData }

pub fn Easel.of(canvas: HTMLCanvasElement) -> Easel? {
  Easel { pen: try canvas.get_context("2d"), image: ImageData(size, size) }
}

pub fn Easel.paint(self, grains: [Grain], falls: [Fall]) {
  @image.data.update(bytes => {
    bytes.fill(0)
    for fall in falls {
      for grain in fall.grains { dab(edit bytes, grain, fall.progress) }
    }

    for grain in grains { dab(edit bytes, grain, 0.0) }
  })

  @pen.put_image_data(@image, 0, 0)
}

// A grain is two pixels each way, and is lit from its top left.
fn dab(edit bytes: [u8], grain: Grain, fallen: F64) {
  scale = F64(size) / grid.width
  column = (grain.at().x * scale - 0.5).to_int(0, size - 2) else return
  row = ((grain.at().y + fall_height * fallen * fallen) * scale - 0.5).to_int(0, size - 2)
    else return
  color = color_of(grain.pigment) * (0.78 + 0.34 * glint(grain))
  corner = row * size + column
  opacity = 1.0 - fallen
  pixels.set_pixel(edit bytes, corner, color * 1.15, opacity: opacity)
  pixels.set_pixel(edit bytes, corner + 1, color, opacity: opacity)
  pixels.set_pixel(edit bytes, corner + size, color, opacity: opacity)
  pixels.set_pixel(edit bytes, corner + size + 1, color * 0.8, opacity: opacity)
}
