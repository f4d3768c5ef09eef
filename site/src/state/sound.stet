// Each village rings its own note, so a tour plays a tune.
import browser
import storage
import ./ride
import ../rules/village { Village }

live muted = storage.slot("caboose.muted", false)
pub live is_on = not @muted.value

// A browser allows sound only after a click or a key press, so this is made for the first note.
var audio: AudioContext? = none

pub fn toggle() { @muted.set(@is_on) }

// These are from one pentatonic scale, so any order of them sounds well.
table pitch(village: Village) -> F64 {
  :high_keep  => 392.0
  :millbrook  => 440.0
  :st_agnes   => 523.25
  :pippin     => 587.33
  :merry_end  => 659.25
  :gull_point => 783.99
}

task ring_for_postcards {
  restart on ride.strip.size

  if ride.strip.last() is some(village) { play(pitch(village), seconds: 0.9) }
}

task clack_for_switches {
  restart on ride.now.switches

  if ride.is_underway { play(150.0, seconds: 0.08) }
}

task cheer {
  run while ride.is_won

  for i, note in [523.25, 659.25, 783.99, 1046.5] { play(note, seconds: 1.0, delay: F64(i) * 0.12) }
}

fn play(frequency: F64, seconds: F64 = 1.0, delay: F64 = 0.0) {
  if not @is_on { return }
  if @audio is none and window.supports("AudioContext") { @audio = AudioContext() }
  context = @audio else return
  start = context.current_time + delay
  tone = OscillatorNode(context, frequency: frequency, type: :triangle)
  volume = GainNode(context)
  volume.gain.set_value_at_time(0.15, start)
  volume.gain.exponential_ramp_to_value_at_time(0.001, start + seconds)
  tone.connect(volume)
  volume.connect(context.destination)
  tone.start(start)
  tone.stop(start + seconds)
}
