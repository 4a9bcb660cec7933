// Square pictures that are made a pixel at a time.
import browser

pub data Color { red: F64, green: F64, blue: F64 }
pub Color is vector

pub fn Color.hex(code: Int) -> Color {
  Color { red: F64((code >> 16) & 255), green: F64((code >> 8) & 255), blue: F64(code & 255) }
}

pub fn Color.toward(self, other: Color, share: F64) -> Color { self + (other - self) * share }

pub fn set_pixel(edit bytes: [u8], pixel: Int, color: Color, opacity: F64 = 1.0) {
  bytes[4 * pixel] = channel(color.red)
  bytes[4 * pixel + 1] = channel(color.green)
  bytes[4 * pixel + 2] = channel(color.blue)
  bytes[4 * pixel + 3] = channel(255.0 * opacity)
}

fn channel(level: F64) -> u8 { u8(level.to_int_clamped(0, 255)) }

// Puts pixels on a canvas of their own, so that they can be scaled, clipped and blended.
pub fn canvas_of(image: ImageData) -> OffscreenCanvas {
  canvas = OffscreenCanvas(image.width, image.height)
  pen = canvas.get_context("2d") else panic("a new canvas has a 2D context")
  pen.put_image_data(image, 0, 0)
  canvas
}
