// Runs in the page before its own script. The page's sound is rendered to a buffer in place of the
// speakers, and both that and its frames move only when the test waits, so no run depends on how
// busy the machine is.
{
  const sampleRate = 48000
  const longestSeconds = 60
  const frameMs = 25

  const realFrame = window.requestAnimationFrame.bind(window)
  let nowMs = 0
  let frames = new Map()
  let lastFrameId = 0
  window.requestAnimationFrame = callback => (frames.set(++lastFrameId, callback), lastFrameId)
  window.cancelAnimationFrame = id => frames.delete(id)

  let isHidden = false
  Object.defineProperty(document, "hidden", { get: () => isHidden })
  Object.defineProperty(document, "visibilityState", {
    get: () => (isHidden ? "hidden" : "visible"),
  })

  // As on a phone, a context makes no sound until the page has resumed it.
  let context, rendering, startedMs
  window.AudioContext = class extends OfflineAudioContext {
    #state = "suspended"

    constructor() {
      super(2, longestSeconds * sampleRate, sampleRate)
      if (context) throw new Error("the page made a second AudioContext")
      context = this
    }

    get state() {
      return this.#state
    }

    async resume() {
      this.#state = "running"
      startedMs ??= nowMs
    }
  }

  const running = new Set()
  const start = OscillatorNode.prototype.start
  OscillatorNode.prototype.start = function (...when) {
    running.add(this)
    this.addEventListener("ended", () => running.delete(this))
    start.apply(this, when)
  }

  function renderOn() {
    if (rendering) OfflineAudioContext.prototype.resume.call(context)
    else rendering = context.startRendering()
  }

  function runFrame() {
    const due = frames
    frames = new Map()
    for (const callback of due.values()) callback(nowMs)
  }

  const pause = ms => new Promise(resolve => setTimeout(resolve, ms))

  window.studio = {
    sampleRate,

    async wait(ms) {
      for (const end = nowMs + ms; nowMs < end; ) {
        await pause(0)
        nowMs += frameMs
        if (startedMs !== undefined) {
          const reached = context.suspend((nowMs - startedMs) / 1000)
          renderOn()
          await reached
        }

        if (!isHidden) runFrame()
      }

      await pause(0)
    },

    // One long frame, for a page that has no sound to render. A timer would take longer.
    async skip(ms) {
      nowMs += ms
      runFrame()
      await new Promise(resolve => scheduler.postTask(resolve))
    },

    // Waits until the browser has really drawn the page.
    painted: () => new Promise(resolve => realFrame(() => setTimeout(resolve))),

    // The page mutes itself 10 ms after it's hidden, by `muting_delay` in src/accompaniment.stet. That's
    // real time, which `wait` doesn't move, so this lets the page set its timer and then outwaits it.
    async setHidden(hidden) {
      isHidden = hidden
      document.dispatchEvent(new Event("visibilitychange", { bubbles: true }))
      await pause(0)
      await pause(50)
    },

    oscillators: () => running.size,
    position: () => Math.round((context?.currentTime ?? 0) * sampleRate),

    // Ends the session, and gives the left channel so far, as base64.
    async finish() {
      if (startedMs === undefined) throw new Error("the page never started its sound")
      const length = this.position()
      for (const oscillator of running) oscillator.stop()
      renderOn()
      const samples = (await rendering).getChannelData(0).slice(0, length)
      const reader = new FileReader()
      reader.readAsDataURL(new Blob([samples]))
      await new Promise(resolve => (reader.onload = resolve))
      return reader.result.split(",")[1]
    },
  }
}
