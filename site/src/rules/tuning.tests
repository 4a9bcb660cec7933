import ./grid { Point }
import ./outline { Shape }
import ./plate { Plate }
import ./presets { Preset }

expect nearly_match(400, 412) and nearly_match(412, 400)
expect not nearly_match(400, 413) and not nearly_match(413, 400)

fn patterns_of(plate: Plate) -> Frozen<Spectrum> { Frozen.of(Spectrum.of(plate)) }

fn rectangle(stretch: outline.SignedPercent) -> Frozen<Spectrum> {
  patterns_of(Plate(shape: Shape { corners: 100, stretch }))
}

test "a square's second pattern blends only with its third" {
  var tuning = Tuning(rectangle(0), 1)
  for rank in 0..12 { expect tuning.offers(rank) == (rank == 2) }
  tuning.set_blend(Blend { partner: 3 })
  expect tuning.caption() == "No. 2 · 321 Hz"
  tuning.set_blend(Blend { partner: 2 })
  expect tuning.caption() == "Nos. 2 + 3 · 321 Hz · 50% No. 3"
  expect Tuning.of(tuning.spectrum, Choice { chosen: 2 }).caption() == "No. 3 · 321 Hz"
}

test "an even blend of those is still along one diagonal, and flipped along the other" {
  var tuning = Tuning(rectangle(0), 1)
  (rising, falling) = (Point { x: 20.0, y: 60.0 }, Point { x: 20.0, y: 20.0 })
  tuning.set_blend(Blend { partner: 2 })
  expect tuning.heights().at(rising).abs() < 0.001 and tuning.heights().at(falling).abs() > 0.5
  tuning.set_blend(Blend { partner: 2, is_flipped: true })
  expect tuning.heights().at(falling).abs() < 0.001 and tuning.heights().at(rising).abs() > 0.5
}

test "a blend's two ends are the patterns themselves" {
  var tuning = Tuning(rectangle(0), 1)
  tuning.set_blend(Blend { partner: 2, share: 0 })
  expect tuning.heights() == tuning.spectrum.patterns[1].heights
  tuning.set_blend(Blend { partner: 2, share: 100 })
  expect tuning.heights() == tuning.spectrum.patterns[2].heights
}

test "a blend outlasts a slight stretch, but not one that parts the frequencies" {
  var tuning = Tuning(rectangle(0), 1)
  tuning.set_blend(Blend { partner: 2, is_flipped: true })
  expect Tuning.of(rectangle(4), tuning.choice()).caption()
    == "Nos. 2 − 3 · 323 and 327 Hz · 50% No. 3"
  expect Tuning.of(rectangle(20), tuning.choice()).blend is none
}

test "a blend sounds both of its notes, each by its share" {
  var tuning = Tuning(rectangle(4), 1)
  expect tuning.notes() == [Note { hertz: 323, share: 100 }]
  tuning.set_blend(Blend { partner: 2, share: 30 })
  expect tuning.notes() == [Note { hertz: 323, share: 70 }, Note { hertz: 327, share: 30 }]
}

test "a blend of twins sounds as either does alone, whatever its mix and Flip" {
  var tuning = Tuning(patterns_of(Plate()), 1)
  expect tuning.notes() == [Note { hertz: 350, share: 100 }]
  for (share, is_flipped) in [(50, false), (50, true), (30, false), (0, true), (100, false)] {
    tuning.set_blend(Blend { partner: 2, share, is_flipped })
    expect tuning.blend is not none and tuning.notes() == [Note { hertz: 350, share: 100 }]
  }
}

test "the Fiddle's Nos. 6 and 7 beat five times a second" {
  var tuning = Tuning(patterns_of(Preset.fiddle.plate()), 5)
  tuning.set_blend(Blend { partner: 6 })
  expect tuning.notes() == [Note { hertz: 426, share: 50 }, Note { hertz: 431, share: 50 }]
}
