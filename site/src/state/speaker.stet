// Where the notes go. It's a port so that a test can listen.
import browser

pub port Speaker {
  start_note(frequency: F64, seconds_from_now: F64)

  // Cuts off every note so far, including those that have yet to sound.
  silence()
}

// A browser allows sound only after a click or a key press, so this is made for the first note.
var audio: AudioContext? = none

// Every note since the last silence goes through this.
var output: GainNode? = none

fn opened_audio() -> AudioContext? {
  if @audio is none and window.supports("AudioContext") { @audio = AudioContext() }
  @audio
}

fn opened_output(context: AudioContext) -> GainNode {
  if @output is some(node) { return node }
  node = GainNode(context)
  node.connect(context.destination)
  @output = node
  node
}

fn close_output() {
  if @output.take() is some(node) { node.disconnect() }
}

pub data WebAudio {}

pub WebAudio is Speaker {
  fn start_note(self, frequency: F64, seconds_from_now: F64) {
    context = opened_audio() else return
    start = context.current_time + seconds_from_now
    tone = OscillatorNode(context, frequency: frequency, type: :triangle)
    volume = GainNode(context)
    volume.gain.set_value_at_time(0.08, start)
    volume.gain.exponential_ramp_to_value_at_time(0.001, start + 0.4)
    tone.connect(volume)
    volume.connect(opened_output(context))
    tone.start(start)
    tone.stop(start + 0.4)
  }

  fn silence(self) { close_output() }
}
