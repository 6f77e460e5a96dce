// Listens to what would reach the speakers, which Stet's page tests can't hear.

// Gives the page a real audio graph whose clock moves only while a test listens. So a sound that has
// begun is still playing when the test gets to it, however slow the machine is.
function replaceSpeakers() {
  const sampleRate = 16384
  const chunkSeconds = 0.125
  const contexts = []

  window.AudioContext = class extends OfflineAudioContext {
    #ear = new AnalyserNode(this, { fftSize: sampleRate * chunkSeconds })

    constructor() {
      super(1, 120 * sampleRate, sampleRate)
      this.#ear.connect(super.destination)
      contexts.push(this)
    }

    get destination() { return this.#ear }

    async hearsNextChunk() {
      const paused = this.suspend(this.currentTime + chunkSeconds)
      if (this.currentTime === 0) this.startRendering(); else this.resume()
      await paused
      const samples = new Float32Array(this.#ear.fftSize)
      this.#ear.getFloatTimeDomainData(samples)
      return samples.some(sample => sample !== 0)
    }
  }

  window.hears = async seconds => {
    let isHeard = false
    for (let played = 0; played < seconds; played += chunkSeconds) {
      for (const context of contexts) isHeard = await context.hearsNextChunk() || isHeard
    }

    return isHeard
  }
}

// This prepares a tab, before its first page.
export const listen = tab => tab.runBeforeEachPage(replaceSpeakers)

// Lets this much sound play, and returns false only if all of it was dead silent.
export const hears = (tab, seconds) => tab.run(seconds => window.hears(seconds), seconds)
