// Makes the band's notes. It's a port so that a test can listen to them.
import browser

pub port Speaker {
  // This does nothing if the speaker is already on.
  switch_on()

  // The pitch is in semitones from concert A. It's silent until the speaker has been switched on.
  pluck(pitch: Int, delay_seconds: F64)
}

var audio: AudioContext? = none

pub data BrowserSpeaker {}

pub BrowserSpeaker is Speaker {
  fn switch_on(self) {
    if speaker.audio is none and window.supports("AudioContext") { speaker.audio = AudioContext() }
  }

  fn pluck(self, pitch: Int, delay_seconds: F64) {
    context = speaker.audio else return
    start = context.current_time + delay_seconds
    end = start + 0.35
    tone = OscillatorNode(context, frequency: 440.0 * 2.0.pow(F64(pitch) / 12.0), type: :triangle)
    volume = GainNode(context)
    volume.gain.set_value_at_time(0.14, start)
    volume.gain.exponential_ramp_to_value_at_time(0.001, end)
    tone.connect(volume)
    volume.connect(context.destination)
    tone.start(start)
    tone.stop(end)
  }
}
