// Which pattern the plate is driven at, and which other one is blended into it.
import ./grid { Field }
import ./outline { Percent }
import ./spectrum { Pattern, Rank, Spectrum }

pub const match_percent = 3

pub fn nearly_match(a: u16, b: u16) -> Bool {
  // Neither frequency is more than 3% above the other.
  claim result == (100 * Int(a) <= 103 * Int(b) and 100 * Int(b) <= 103 * Int(a))

  100 * (Int(a) - b).abs() <= match_percent * Int(min(a, b))
}

// The partner makes up `share` of the blend. If it's flipped, it swings down as the other swings
// up.
pub data Blend { partner: Rank, share: Percent = 50, is_flipped: Bool = false }

// A pattern and any blend, apart from a plate. Only a plate's patterns can say whether the blend is
// on offer.
pub data Choice { chosen: Rank, blend: Blend? = none }

pub type Tuning {
  // The patterns are large, so every tuning of one plate shares them.
  pub readonly spectrum: Frozen<Spectrum>,
  pub readonly chosen: Rank,
  pub readonly blend: Blend? = none,
}
  // Only patterns whose frequencies nearly match are ever blended.
  claim if @blend is some(blend) { can_blend(@spectrum, @chosen, blend.partner) }

fn can_blend(spectrum: Spectrum, a: Rank, b: Rank) -> Bool {
  a != b and nearly_match(spectrum.patterns[a].hertz, spectrum.patterns[b].hertz)
}

pub fn Tuning.new(take spectrum: Frozen<Spectrum>, chosen: Rank) -> Tuning {
  Tuning { spectrum, chosen }
}

pub fn Tuning.hertz(self, rank: Rank) -> u16 { @spectrum.patterns[rank].hertz }

// Whether this pattern is on offer for blending with the chosen one.
pub fn Tuning.offers(self, partner: Rank) -> Bool {
  claim result == (partner != @chosen and nearly_match(@hertz(@chosen), @hertz(partner)))

  can_blend(@spectrum, @chosen, partner)
}

pub fn Tuning.partners(self) -> List<Rank> {
  claim every rank: Rank { result.has(rank) == @offers(rank) }

  var partners = List<Rank>()
  for rank in 0..spectrum.pattern_count {
    if @offers(rank) { partners.push(rank) }
  }

  partners
}

// A blend that isn't on offer is ignored.
pub fn Tuning.set_blend(edit self, blend: Blend) {
  claim if (old self).offers(blend.partner) { @blend == blend } else { identical(self, old self) }
  claim @chosen == old @chosen and identical(@spectrum, old @spectrum)

  if @offers(blend.partner) { @blend = blend }
}

pub fn Tuning.choice(self) -> Choice { Choice { chosen: @chosen, blend: @blend } }

// Makes the choice among these patterns. Its blend is kept only if their frequencies match.
pub fn Tuning.of(take spectrum: Frozen<Spectrum>, choice: Choice) -> Tuning {
  claim identical(result.spectrum, spectrum) and result.chosen == choice.chosen
  claim result.blend
    == if choice.blend is some(blend) and result.offers(blend.partner) {
      choice.blend
    } else {
      none
    }

  var tuning = Tuning(spectrum, choice.chosen)
  if choice.blend is some(blend) { tuning.set_blend(blend) }
  tuning
}

// How far each point of the plate swings.
pub fn Tuning.heights(self) -> Field {
  claim every pin in @spectrum.plate.pins { result.at_node(pin) == 0.0 }

  // No pattern gets in but the chosen one and its partner.
  claim if @blend is none { identical(result, @spectrum.patterns[@chosen].heights) }
  claim if @blend is some(blend) {
    every node: grid.Node {
      if @is_still_in(@chosen, node) and @is_still_in(blend.partner, node) {
        result.at_node(node) == 0.0
      }
    }
  }

  own = @spectrum.patterns[@chosen].heights
  blend = @blend else return own
  other = @spectrum.patterns[blend.partner].heights
  own_weight = F64(100 - blend.share) / 100.0
  other_weight = F64(if blend.is_flipped { -blend.share } else { blend.share }) / 100.0
  Field {
    values: List.filled_by(
      grid.node_count,
      i => own.values[i] * own_weight + other.values[i] * other_weight,
    ),
  }
}

spec fn Tuning.is_still_in(self, rank: Rank, node: grid.Node) -> Bool {
  @spectrum.patterns[rank].heights.at_node(node) == 0.0
}

pub data Note { hertz: u16, share: Percent }

pub fn Tuning.notes(self) -> List<Note> {
  // Two notes at one pitch could cancel each other, so each pitch is sounded once.
  claim every later, note in result {
    every earlier in 0..later { result[earlier].hertz != note.hertz }
  }

  // Together they're as strong as one pattern, and each pattern's share is at its own pitch.
  claim result.sum(note => note.share) == 100
  spec partner_share = @blend?.share else 0
  claim result.any(note => note.hertz == @hertz(@chosen) and note.share >= 100 - partner_share)
  claim if @blend is some(blend) {
    result.any(note => note.hertz == @hertz(blend.partner) and note.share >= blend.share)
  }

  own = @hertz(@chosen)
  if @blend is some(blend) and @hertz(blend.partner) != own {
    [
      Note { hertz: own, share: 100 - blend.share },
      Note { hertz: @hertz(blend.partner), share: blend.share },
    ]
  } else {
    [Note { hertz: own, share: 100 }]
  }
}

// As in "No. 4 · 470 Hz", or for a blend "Nos. 4 + 5 · 470 and 472 Hz · 30% No. 5".
pub fn Tuning.caption(self) -> Text {
  own = @hertz(@chosen)
  blend = @blend else return "No. {@chosen + 1} · {own} Hz"
  other = @hertz(blend.partner)
  sign = if blend.is_flipped { "−" } else { "+" }
  pitch = if own == other { "{own}" } else { "{own} and {other}" }
  partner = blend.partner + 1
  "Nos. {@chosen + 1} {sign} {partner} · {pitch} Hz · {blend.share}% No. {partner}"
}
