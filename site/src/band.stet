// The market's band, which plays a short phrase for each thing that happens.
import storage
import ./rules/board { Player }
import ./speaker { Speaker }

pub type Cue = tile | fold | guests_dish | cooks_dish | procession | layer | fanfare

// Pitches are in semitones from concert A, and each lasts for one beat.
data Phrase { beat_seconds: F64, pitches: List<Int> }

fn phrase(cue: Cue) -> Phrase {
  match cue {
    :tile => Phrase { beat_seconds: 0.05, pitches: [-7, -14] }
    :fold => Phrase { beat_seconds: 0.11, pitches: [-19, -15, -12, -7, -12, -15, -19] }
    :guests_dish => Phrase { beat_seconds: 0.09, pitches: [5, 9, 12, 17] }
    :cooks_dish => Phrase { beat_seconds: 0.11, pitches: [0, -3, -6, -7] }
    :procession => Phrase { beat_seconds: 0.2, pitches: [-7, -6, -3, -2, 0, 1, 4, 5] }
    :layer => Phrase { beat_seconds: 0.08, pitches: [-19, -19] }
    :fanfare => Phrase {
      beat_seconds: 0.14,
      pitches: [-7, -7, -7, 0, -3, 0, 5, 5, 9, 12, 9, 12, 17],
    }
  }
}

live setting = storage.slot("sound", true)
pub live is_on = @setting.value

// A browser allows sound only after a click or a key press, and some only let it start during one.
var was_touched = false

pub fn wake() {
  @was_touched = true
  if @is_on { Speaker.switch_on() }
}

pub fn toggle() { @setting.set(not @is_on) }

pub fn play(cue: Cue) {
  if not (@is_on and @was_touched) { return }

  // The sound may have been turned on since the last touch.
  Speaker.switch_on()
  Phrase { beat_seconds, pitches } = phrase(cue)
  for beat, pitch in pitches { Speaker.pluck(pitch, F64(beat) * beat_seconds) }
}

pub fn salute(owner: Player) {
  play(if owner == :guest { :guests_dish } else { :cooks_dish })
}
