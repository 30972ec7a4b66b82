// Plays the synthesized sound through the browser. It's a port so that tests can listen in.
import browser
import ../music/notes { Note }
import ./synth { Sound, sample_rate }

pub port Speaker {
  play(tune: [Note], sound: Sound, stressed: [Size])
  hush()
}

pub data WebAudio {}

pub WebAudio is Speaker {
  fn play(self, tune: [Note], sound: Sound, stressed: [Size]) { start(tune, sound, stressed) }
  fn hush(self) { fade_out() }
}

// A browser allows sound only after a click or a key press, so this is made for the first note.
var audio: AudioContext? = none

// Everything since the last hush plays through this, so that it can all be faded at once.
var fader: GainNode? = none

fn start(tune: [Note], sound: Sound, stressed: [Size]) {
  if @audio is none and window.supports("AudioContext") { @audio = AudioContext() }
  context = @audio else return
  wake(context)

  samples = synth.render(tune, sound, stressed)
  buffer = AudioBuffer(length: samples.size, sample_rate: sample_rate)
  buffer.copy_to_channel(Float32Array(samples), 0)
  source = AudioBufferSourceNode(context, buffer: buffer)
  source.connect(open_fader(context))
  source.start()
}

fn open_fader(context: AudioContext) -> GainNode {
  if @fader is some(open) { return open }
  node = GainNode(context)
  node.connect(context.destination)
  @fader = node
  node
}

fn fade_out() {
  node = @fader.take() else return
  node.gain.set_target_at_time(0, node.context.current_time, 0.04)
}

// A phone suspends the page's audio during a call, and leaves it that way.
action wake(context: AudioContext) {
  restart if running

  await context.resume() catch _ {}
}
