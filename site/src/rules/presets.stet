// Plates to start from.
import ./grid { Node, Point }
import ./outline { Shape }
import ./plate { Hole, HoleSize, Plate }

pub table Preset | label: Str {
  flower         | "Flower"
  square         | "Square"
  drum           | "Drum"
  fiddle         | "Fiddle"
  pinwheel       | "Pinwheel"
  shield         | "Shield"
}

pub fn Preset.plate(self) -> Plate {
  match self {
    :flower => Plate(shape: Shape { sides: 6, petals: 45 }, rim: :free, pins: [pin(40, 40)])
    :square => Plate(shape: Shape { corners: 100 }, rim: :free, pins: [pin(40, 40)])
    :drum => Plate()
    :fiddle => Plate(
      shape: Shape { corners: 25, waist: 70, stretch: -45 },
      rim: :free,
      holes: [hole(40.0, 40.0, :medium)],
      pins: [pin(35, 60), pin(45, 60)],
    )
    :pinwheel =>
      Plate(shape: Shape { sides: 6, petals: 80, twist: 60 }, holes: [hole(40.0, 40.0, :small)])
    :shield => Plate(
      shape: Shape { sides: 3, corners: 40 },
      holes: [hole(40.0, 40.0, :medium)],
      pins: [pin(40, 24), pin(26, 48), pin(54, 48)],
    )
  }
}

fn pin(column: grid.Line, row: grid.Line) -> Node { Node { column, row } }
fn hole(x: F64, y: F64, size: HoleSize) -> Hole { Hole { center: Point { x, y }, size } }

test "a visitor could have made each preset by hand" {
  preset = each(Preset.all).plate()
  var made = Plate(shape: preset.shape, rim: preset.rim)
  for mark in preset.marks() { expect made.add(mark) is none }
}
