// The plate's voice, which sounds for as long as it trembles.
import browser
import tab
import ./tray
import ./tuner

const loudness = 0.08

// About how long a change of pitch or volume takes, in seconds. A sudden one would click.
const glide = 0.04

type Voice { tone: OscillatorNode, volume: GainNode }

// There's a voice for each pitch of a blend, so two that nearly match are heard to beat.
type Speaker { context: AudioContext, voices: List<Voice> }

pub var is_on = false

// A browser allows sound only after a click, so this is made when it's first switched on.
var speaker: Speaker? = none

pub fn toggle() {
  if @speaker is none and window.supports("AudioContext") {
    context = AudioContext()
    @speaker = Speaker { context, voices: [silent_voice(context), silent_voice(context)] }
  }

  @is_on = not @is_on
}

fn silent_voice(context: AudioContext) -> Voice {
  tone = OscillatorNode(context)
  volume = GainNode(context, gain: 0)
  tone.connect(volume)
  volume.connect(context.destination)
  tone.start()
  Voice { tone, volume }
}

// A hidden tab gets no frames, so its plate would never ring down.
live level = if @is_on and tab.visible { loudness * tray.strength } else { 0.0 }
live notes = tuner.latest?.notes() else []

task sing {
  restart on @level, @notes

  Speaker { context, voices } = @speaker else return
  now = context.current_time
  for i, voice in voices {
    note = @notes.get(i)
    voice.volume.gain.set_target_at_time(@level * F64(note?.share else 0) / 100.0, now, glide)
    if note is some(sung) {
      voice.tone.frequency.set_target_at_time(F64(sung.hertz), now, glide)
    }
  }
}
