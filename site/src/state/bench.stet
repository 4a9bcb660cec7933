// The plate that's being worked on.
import ../rules/presets { Preset }

pub var plate = Preset.flower.plate()
pub live surface = @plate.surface()
