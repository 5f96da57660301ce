// Records what the page sends to the speakers.

// Runs `steps` on a fresh page, with a function that listens for so many seconds and gives a clip.
// The sound can be read only at the end, so the clips have their samples once this returns.
export const record = ({ visit }, steps) =>
  visit(async page => {
    const clips = []
    const result = await steps(page, async seconds => {
      const from = await position(page)
      await page.wait(seconds)
      const clip = { from, to: await position(page) }
      clips.push(clip)
      return clip
    })

    const { samples, sampleRate } = await finish(page)
    for (const clip of clips) Object.assign(clip, { samples: samples.subarray(clip.from, clip.to), sampleRate })
    return result
  })

const position = page => page.run(() => studio.position())

async function finish(page) {
  const bytes = Uint8Array.from(Buffer.from(await page.run(() => studio.finish()), "base64"))
  return { samples: new Float32Array(bytes.buffer), sampleRate: await page.run(() => studio.sampleRate) }
}

// How many have been started, and haven't yet stopped.
export const countOscillators = page => page.run(() => studio.oscillators())
