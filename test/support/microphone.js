// Records every sample that the page sends to the loudspeakers. The page is handed a real
// AudioContext, which is made ahead of time so that the recorder is ready for the first note.
async function plugInMicrophone(sampleRate) {
  const context = new AudioContext({ sampleRate })
  await context.suspend()

  const worklet = `registerProcessor("recorder", class extends AudioWorkletProcessor {
    process([[samples = new Float32Array(128)]]) {
      this.port.postMessage(samples)
      return true
    }
  })`
  const file = new Blob([worklet], { type: "text/javascript" })
  await context.audioWorklet.addModule(URL.createObjectURL(file))

  const tape = []
  const recorder = new AudioWorkletNode(context, "recorder")
  recorder.port.onmessage = message => tape.push(...message.data)
  recorder.connect(context.destination)
  Object.defineProperty(context, "destination", { value: recorder })

  // A context that's made during a click starts by itself.
  window.AudioContext = function () {
    context.resume()
    return context
  }
  window.microphone = { context, tape }
}
