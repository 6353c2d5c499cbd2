// Once this has loaded, an AudioContext records what's sent to its speakers, in place of playing it.
const sampleRate = 16000

// A real context's clock has been running for a while when a tone is asked for.
const secondsSoFar = 1

let opened

window.AudioContext = class extends OfflineAudioContext {
  constructor() {
    super({ length: (secondsSoFar + 1) * sampleRate, sampleRate })
    opened = this
  }

  get currentTime() {
    return secondsSoFar
  }
}

export function render() {
  return opened.startRendering()
}
