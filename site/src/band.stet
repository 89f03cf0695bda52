// The market's band, which plays a short phrase for each thing that happens.
import browser
import storage
import ./rules/board { Player }

pub type Cue = tile | fold | guests_dish | cooks_dish | procession | layer | fanfare

// Pitches are in semitones from concert A, and each lasts for one beat.
data Phrase { beat_seconds: F64, pitches: List<Int> }

fn phrase(cue: Cue) -> Phrase {
  match cue {
    :tile => Phrase { beat_seconds: 0.05, pitches: [-7, -14] }
    :fold => Phrase { beat_seconds: 0.11, pitches: [-19, -15, -12, -7, -12, -15, -19] }
    :guests_dish => Phrase { beat_seconds: 0.09, pitches: [5, 9, 12, 17] }
    :cooks_dish => Phrase { beat_seconds: 0.11, pitches: [0, -3, -6, -7] }
    :procession => Phrase { beat_seconds: 0.2, pitches: [-7, -6, -3, -2, 0, 1, 4, 5] }
    :layer => Phrase { beat_seconds: 0.08, pitches: [-19, -19] }
    :fanfare => Phrase {
      beat_seconds: 0.14,
      pitches: [-7, -7, -7, 0, -3, 0, 5, 5, 9, 12, 9, 12, 17],
    }
  }
}

live setting = storage.slot("sound", true)
pub live is_on = @setting.value

// A browser allows sound only after a click or a key press, so this is made at the first one.
var audio: AudioContext? = none

pub fn wake() {
  if @is_on and @audio is none and window.supports("AudioContext") { @audio = AudioContext() }
}

pub fn toggle() { @setting.set(not @is_on) }

pub fn play(cue: Cue) {
  context = @audio else return
  if not @is_on { return }
  Phrase { beat_seconds, pitches } = phrase(cue)
  for beat, pitch in pitches {
    pluck(context, pitch, context.current_time + F64(beat) * beat_seconds)
  }
}

pub fn salute(owner: Player) {
  play(if owner == :guest { :guests_dish } else { :cooks_dish })
}

fn pluck(context: AudioContext, pitch: Int, start: F64) {
  end = start + 0.35
  tone = OscillatorNode(context, frequency: 440.0 * 2.0.pow(F64(pitch) / 12.0), type: :triangle)
  volume = GainNode(context)
  volume.gain.set_value_at_time(0.14, start)
  volume.gain.exponential_ramp_to_value_at_time(0.001, end)
  tone.connect(volume)
  volume.connect(context.destination)
  tone.start(start)
  tone.stop(end)
}
