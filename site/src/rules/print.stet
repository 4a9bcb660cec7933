// A print is a lasting copy of where the sand lay. Several can be taken on one sheet.
import json { Json }
import ./figure { Figure }
import ./plate { Plate }
import ./sand { Grain, Pigment }
import ./tuning { Choice }

pub const max_layers = 4
const bytes_per_grain = 6

pub table Paper | label: Str {
  charcoal      | "Charcoal"
  indigo        | "Indigo"
  cream         | "Cream"
}

pub Paper is Json

// The grains are packed, since as JSON they'd take six times the room. A layer from before
// figures were kept has no choice.
pub data Layer { plate: Plate, choice: Choice? = none, caption: Text, packed: List<u8> }

pub fn Layer.of(figure: Figure, caption: Str, grains: [Grain]) -> Layer {
  claim result.grain_count() == grains.size
  claim identical(result.figure(), some(figure))

  var packed = List<u8>()
  for grain in grains {
    packed.put_be16(grain.x)
    packed.put_be16(grain.y)
    packed.push(u8(Int(grain.pigment)))
    packed.push(grain.weight)
  }

  Layer { plate: figure.plate, choice: figure.choice, caption, packed }
}

pub fn Layer.figure(self) -> Figure? { Figure { plate: @plate, choice: try @choice } }

pub fn Layer.grain_count(self) -> Int { @packed.size / bytes_per_grain }

// A saved layer may have been damaged, so this leaves out any grain that it can't read.
pub fn Layer.grains(self) -> List<Grain> {
  var grains = List<Grain>()
  for bytes in @packed.chunks(bytes_per_grain) {
    if unpack(bytes) is some(grain) { grains.push(grain) }
  }

  grains
}

fn unpack(bytes: [u8]) -> Grain? {
  Grain {
    x: try bytes.be16(0),
    y: try bytes.be16(2),
    pigment: try Pigment.all.get(try bytes.get(4)),
    weight: try bytes.get(5),
  }
}

// A whole sheet, as it's shown. It's put together from records (archive.stet), and isn't saved.
pub data Print { number: Int, paper: Paper, layers: List<Layer> }
  where 1 <= layers.size <= max_layers

pub fn Print.has_room(self) -> Bool { @layers.size < max_layers }
pub fn Print.top_layer(self) -> read Layer { @layers[@layers.size - 1] }
pub fn Print.grain_count(self) -> Int { @layers.sum(layer => layer.grain_count()) }

pub fn Print.overprint(edit self, take layer: Layer) {
  proved require @has_room()

  // A layer that's handed over is never dropped.
  claim identical(@layers, old @layers + [layer])

  @layers.push(layer)
}

// The first layer stays.
pub fn Print.remove_top_layer(edit self) {
  if @layers.size > 1 { @layers.truncate(@layers.size - 1) }
}
