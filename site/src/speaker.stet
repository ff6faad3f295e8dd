// Plays a loop of crackles, through a filter and a volume that follow the hand.
import browser
import storage
import ./rules/dice { Dice }
import ./rules/rustle { Rustle }

data Speaker { context: AudioContext, filter: BiquadFilterNode, volume: GainNode }

live muting = storage.slot("is_muted", false)
pub live is_muted = @muting.value

var speaker: Speaker? = none

pub fn toggle_muting() { @muting.set(not @is_muted) }

// A browser only allows sound after a press, so each one calls this.
pub fn wake() {
  if @speaker is none and window.supports("AudioContext") { @speaker = connect() }
  if @speaker is some(speaker) { resume(speaker.context) }
}

// A touch doesn't count until the finger lifts, so an earlier call may never have been answered.
action resume(context: AudioContext) {
  restart if running

  await context.resume() catch _ {}
}

// The sound dies away by itself unless the next frame keeps it up.
pub fn play(sound: Rustle) {
  Speaker { context, filter, volume } = @speaker else return
  if @is_muted or sound.loudness == 0.0 { return }
  now = context.current_time
  filter.frequency.set_target_at_time(sound.pitch, now, 0.03)
  volume.gain.cancel_scheduled_values(now)
  volume.gain.set_target_at_time(0.6 * sound.loudness, now, 0.012)
  volume.gain.set_target_at_time(0, now + 0.04, 0.03)
}

fn connect() -> Speaker {
  context = AudioContext()
  source = AudioBufferSourceNode(context, buffer: crackles(), loop_value: true)
  filter = BiquadFilterNode(context, type: :bandpass, q: 0.6)
  volume = GainNode(context, gain: 0)
  source.connect(filter)
  filter.connect(volume)
  volume.connect(context.destination)
  source.start()
  Speaker { context, filter, volume }
}

// A soft hiss, with a few hundred fibers snapping in each second.
fn crackles() -> AudioBuffer {
  var dice = Dice(7, 0), snap = 0.0
  samples = List.filled_by(66_150, _ => {
    snap = if dice.chance(0.006) { dice.fraction().powi(3) } else { snap * 0.98 }
    F32(dice.between(-1.0, 1.0) * (0.08 + 0.9 * snap))
  })

  buffer = AudioBuffer(length: samples.size, sample_rate: 44_100)
  buffer.copy_to_channel(Float32Array(samples), 0)
  buffer
}
