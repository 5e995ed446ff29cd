// Each dye rings its own note as it reaches a vat, so a pattern of stripes is also a tune.
import browser
import ../rules/liquid { Liquid }

// A browser allows sound only after a click or a key press, so this is made when it's switched on.
var audio: AudioContext? = none
pub var is_on = false

// The dyes climb a pentatonic scale, in which no two notes jar. Water is a low drip.
table pitch(liquid: Liquid) -> F64 {
  :water  => 130.8
  :red    => 261.6
  :orange => 293.7
  :yellow => 329.6
  :green  => 392.0
  :blue   => 440.0
  :violet => 523.3
}

pub fn toggle() {
  @is_on = not @is_on
  if @audio is none and window.supports("AudioContext") { @audio = AudioContext() }
}

pub fn ring(liquid: Liquid) {
  if not @is_on { return }
  context = @audio else return
  now = context.current_time
  end = now + (if liquid == :water { 0.25 } else { 1.4 })
  tone = OscillatorNode(context, frequency: pitch(liquid), type: :triangle)
  volume = GainNode(context)
  volume.gain.set_value_at_time(0.001, now)
  volume.gain.exponential_ramp_to_value_at_time(0.15, now + 0.015)
  volume.gain.exponential_ramp_to_value_at_time(0.001, end)
  tone.connect(volume)
  volume.connect(context.destination)
  tone.start(now)
  tone.stop(end)
}
