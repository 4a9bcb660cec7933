// A figure is all that it takes to make the sand fall into the same lines again.
import json { Json }
import ./plate { Plate }
import ./tuning { Choice, Tuning }

pub data Figure { plate: Plate, choice: Choice }

// The page used to save the plate alone.
pub Figure is Json {
  is_saved = true
  version = 2
  fn upgrade(take old: Plate) -> Figure { Figure.first_on(old) }
}

// This is No. 11, which curves handsomely on the first plate, and has a twin to blend with.
pub fn Figure.first_on(take plate: Plate) -> Figure {
  Figure { plate, choice: Choice { chosen: 10 } }
}

pub fn Figure.of(tuning: Tuning) -> Figure {
  Figure { plate: tuning.spectrum.plate, choice: tuning.choice() }
}
