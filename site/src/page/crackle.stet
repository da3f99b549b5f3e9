// The sound of a strike.
import browser
import shading

const snap_samples = 4000

// A browser allows sound only after a click, so this is made when the visitor turns it on.
var audio: AudioContext? = none
pub var is_on = false

// Each sound is started through this, so that a test can listen.
pub port Speaker {
  play(branches: Int)
}

pub data BrowserSpeaker {}

pub BrowserSpeaker is Speaker {
  fn play(self, branches: Int) { burst(branches) }
}

pub fn toggle() {
  if @audio is none and window.supports("AudioContext") { @audio = AudioContext() }
  @is_on = not @is_on and @audio is not none
}

pub fn snap(branches: Int) {
  if not @is_on { return }
  Speaker.play(branches)
}

// A burst of noise that dies away at once. A strike with more branches is louder and deeper.
fn burst(branches: Int) {
  context = @audio else return
  noise = AudioBuffer(length: snap_samples, sample_rate: 48_000 - branches * 4000)
  loudness = 0.1 + F32(branches) * 0.04
  noise.copy_to_channel(
    List.filled_by(
      snap_samples,
      sample => (shading.random(sample) * 2 - 1) * loudness * (F32(sample) / -350).exp(),
    ),
    0,
  )
  source = AudioBufferSourceNode(context, buffer: noise)
  source.connect(context.destination)
  source.start()
}
