// A plate's first dozen ways of vibrating.
import ../algebra/jacobi { Eigenpair }
import ../algebra/lanczos
import ./grid { Field }
import ./outline
import ./plate { Plate }
import ./skin { Skin }

pub const pattern_count = 12

// The skin is as tight as it takes for the plain, clamped circle to sound 220 Hz at its lowest.
// That's the A below middle C, and 2.4048 is the first zero of Bessel's J₀.
const hertz_per_wave_number = 220.0 * outline.reach / 2.4048

// A skin that nothing holds has an eigenvalue of zero, and its matrix can only be factored once
// they've all been raised a little.
const lift = 0.001

pub type Rank = Int where 0 <= it < pattern_count

// Frequencies are whole numbers, so that the rules go by just what the visitor is shown.
pub data Pattern { hertz: u16, heights: Field }

pub type Spectrum { pub readonly plate: Plate, pub readonly patterns: List<Pattern> }
  claim @patterns.size == pattern_count
  // Patterns are listed from the lowest frequency to the highest.
  claim every i in 1..@patterns.size { @patterns[i - 1].hertz <= @patterns[i].hertz }
  // Pinned points stay still in all of them.
  claim every pattern in @patterns {
    every pin in @plate.pins { pattern.heights.at_node(pin) == 0.0 }
  }

pub fn Spectrum.of(plate: Plate) -> Spectrum {
  claim identical(result.plate, plate)

  skin = Skin.of(plate)
  pairs = lanczos.lowest(skin.matrix(lift), pattern_count + 1)
  Spectrum { plate, patterns: list_patterns(skin, pairs) }
}

// A skin that nothing holds can also float away as a whole, which is no vibration. So the solver is
// asked for one pair to spare.
fn list_patterns(skin: Skin, pairs: [Eigenpair]) -> List<Pattern> {
  require pairs.size == pattern_count + 1

  // Each frequency stays with its own figure, and none is listed twice. The pair that's left out is
  // the first if that's silent, and otherwise the last.
  spec vibrations = if hertz(pairs[0].value) == 0 { pairs[1..] } else { pairs[..pattern_count] }
  claim is_permutation(result, vibrations.map(pair => Pattern.of(skin, pair)))

  skipped = if hertz(pairs[0].value) == 0 { 1 } else { 0 }
  var patterns = pairs[skipped..skipped + pattern_count].map(pair => Pattern.of(skin, pair))
  patterns.sort_by(pattern => pattern.hertz)
  patterns
}

fn Pattern.of(skin: Skin, pair: Eigenpair) -> Pattern {
  Pattern { hertz: hertz(pair.value), heights: skin.heights(pair.vector) }
}

fn hertz(eigenvalue: F64) -> u16 {
  frequency = hertz_per_wave_number * max(eigenvalue - lift, 0.0).sqrt()
  u16(frequency.round().to_int() else panic("a frequency is a number"))
}
