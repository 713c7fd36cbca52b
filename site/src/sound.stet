// The rumble of wheels on stone, and a chime that climbs a scale from gate to gate.
import browser
import ./draw/noise { noise }
import ./game

const chime_pitches = [392.0, 440.0, 523.25, 587.33, 659.25, 783.99, 880.0, 1046.5]

type Speaker { context: AudioContext, tone: BiquadFilterNode, volume: GainNode }

// A browser allows sound only after a click or a key press, so this is made for the first run.
var speaker: Speaker? = none

// The run can be heard for as long as this is drawn.
pub view Sound() {
  task play {
    if @speaker is none and window.supports("AudioContext") { @speaker = Speaker() }
    output = @speaker else return
    var gates_heard = game.attempt.splits.size
    loop {
      _ = await Window.next_frame()
      (rider, gates) = (game.attempt.rider(), game.attempt.splits.size)
      if game.phase is :skating(_) {
        speed = if game.is_under_way { rider.speed() } else { 0.0 }
        output.rumble(speed, game.attempt.ground.is_broken_at(rider.place))
      }

      if gates > gates_heard { output.chime(chime_pitches[gates - 1]) }
      gates_heard = gates
    }
  }
}

fn Speaker.new() -> Speaker {
  context = AudioContext()
  hiss = AudioBuffer(length: 16_000, sample_rate: 8000)
  hiss.copy_to_channel(List.filled_by(16_000, i => F32(2.0 * noise(i, 0) - 1.0)), 0)
  source = AudioBufferSourceNode(context, buffer: hiss, loop_value: true)
  tone = BiquadFilterNode(context, type: :lowpass)
  volume = GainNode(context, gain: 0)
  source.connect(tone)
  tone.connect(volume)
  volume.connect(context.destination)
  source.start()
  Speaker { context, tone, volume }
}

// The rumble dies away unless each frame renews it, so a pause or a hidden tab falls silent.
fn Speaker.rumble(self, speed: F64, is_on_rubble: Bool) {
  now = @context.current_time
  roughness = if is_on_rubble { 2.2 } else { 1.0 }
  @tone.frequency.set_target_at_time((120.0 + 60.0 * speed) * roughness, now, 0.03)
  @volume.gain.cancel_scheduled_values(now)
  @volume.gain.set_target_at_time(0.012 * speed * roughness, now, 0.03)
  @volume.gain.set_target_at_time(0, now + 0.15, 0.1)
}

fn Speaker.chime(self, pitch: F64) {
  now = @context.current_time
  bell = OscillatorNode(@context, frequency: pitch, type: :triangle)
  fade = GainNode(@context)
  fade.gain.set_value_at_time(0.2, now)
  fade.gain.exponential_ramp_to_value_at_time(0.001, now + 1.0)
  bell.connect(fade)
  fade.connect(@context.destination)
  bell.start(now)
  bell.stop(now + 1.0)
}
