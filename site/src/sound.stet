// The game's few sounds, each of which is a tone that slides and fades.
import browser
import storage
import ./rules/run { Incident }

// The pitches are in hertz. A bright tone sounds of wood, and the others of cloth or string.
pub data Tone { from: F64, to: F64, seconds: F64, is_bright: Bool = false }

// A peg that gives way is silent, since its garment's fall is heard.
table tone_for(incident: Incident) -> Tone? {
  :hopped      => Tone { from: 240.0, to: 560.0, seconds: 0.18 }
  :clamped     => Tone { from: 1100.0, to: 260.0, seconds: 0.06, is_bright: true }
  :rebounded   => Tone { from: 110.0, to: 210.0, seconds: 0.25 }
  :tumbled     => Tone { from: 160.0, to: 50.0, seconds: 0.25, is_bright: true }
  :set_down    => Tone { from: 2100.0, to: 3100.0, seconds: 0.14 }
  :knocked(_)  => Tone { from: 1500.0, to: 1250.0, seconds: 0.12, is_bright: true }
  :gave_way(_) => none
  :dropped(_)  => Tone { from: 620.0, to: 110.0, seconds: 0.8 }
}

live muted = storage.slot("muted", false)
pub live is_muted = @muted.value

pub fn toggle() { @muted.set(not @is_muted) }

pub fn announce(incident: Incident) {
  if tone_for(incident) is some(tone) { play(tone, 0.0) }
}

// A rising note for each star, or a falling one for none.
pub fn fanfare(stars: Int) {
  if stars == 0 {
    play(Tone { from: 300.0, to: 90.0, seconds: 1.4, is_bright: true }, 0.0)
  }

  for i, pitch in [523.0, 659.0, 784.0][..stars] {
    play(Tone { from: pitch, to: pitch, seconds: 0.7, is_bright: true }, 0.16 * F64(i))
  }
}

fn play(tone: Tone, delay: F64) {
  if @is_muted { return }
  Speaker.start(tone, delay)
}

// Starts a tone after a delay in seconds. A test can put its own in the browser's place.
pub port Speaker {
  start(tone: Tone, delay: F64)
}

pub data WebAudio {}

pub WebAudio is Speaker {
  fn start(self, tone: Tone, delay: F64) { synthesize(tone, delay) }
}

// A browser allows sound only after a click or a key press, so this is made for the first tone.
var audio: AudioContext? = none

fn synthesize(tone: Tone, delay: F64) {
  if @audio is none and window.supports("AudioContext") { @audio = AudioContext() }
  context = @audio else return
  start = context.current_time + delay
  end = start + tone.seconds

  voice = OscillatorNode(context, type: if tone.is_bright { :triangle } else { :sine })
  voice.frequency.set_value_at_time(tone.from, start)
  voice.frequency.exponential_ramp_to_value_at_time(tone.to, end)
  volume = GainNode(context)
  volume.gain.set_value_at_time(0.16, start)
  volume.gain.exponential_ramp_to_value_at_time(0.002, end)
  voice.connect(volume)
  volume.connect(context.destination)
  voice.start(start)
  voice.stop(end)
}
