// How bright each pixel of a screenshot is.
import { inflateSync } from "node:zlib"

const linear = Array.from({ length: 256 }, (_, level) =>
  level <= 10 ? level / 255 / 12.92 : ((level / 255 + 0.055) / 1.055) ** 2.4,
)

// As WCAG measures it, from 1 for the same brightness to 21 for black and white.
export const contrast = (a, b) => (Math.max(a, b) + 0.05) / (Math.min(a, b) + 0.05)

// A PNG gives each byte as its difference from a guess, and each row chooses how to guess.
function guess(filter, left, up, corner) {
  if (filter < 4) return [0, left, up, (left + up) >> 1][filter]
  const miss = byte => Math.abs(left + up - corner - byte)
  return [left, up, corner].reduce((best, byte) => (miss(byte) < miss(best) ? byte : best))
}

export class Picture {
  #rows = []
  #channels

  constructor(png) {
    this.png = png
    this.#channels = png[25] === 6 ? 4 : 3
    const chunks = []
    for (let at = 8; at < png.length; at += png.readUInt32BE(at) + 12) {
      const isPixels = png.toString("ascii", at + 4, at + 8) === "IDAT"
      if (isPixels) chunks.push(png.subarray(at + 8, at + 8 + png.readUInt32BE(at)))
    }

    const bytes = inflateSync(Buffer.concat(chunks))
    const size = png.readUInt32BE(16) * this.#channels
    for (let start = 0; start < bytes.length; start += size + 1) {
      const row = bytes.subarray(start + 1, start + 1 + size)
      const above = this.#rows.at(-1) ?? Buffer.alloc(size)
      for (let at = 0, left = -this.#channels; at < size; at++, left++) {
        row[at] += guess(bytes[start], left < 0 ? 0 : row[left], above[at], left < 0 ? 0 : above[left])
      }

      this.#rows.push(row)
    }
  }

  // The relative luminance at a point.
  at(x, y) {
    const [row, at] = [this.#rows[Math.floor(y)], Math.floor(x) * this.#channels]
    return 0.2126 * linear[row[at]] + 0.7152 * linear[row[at + 1]] + 0.0722 * linear[row[at + 2]]
  }

  // The same for each pixel of a box, as far as that's in the window.
  within({ left, top, right, bottom }) {
    const pixels = []
    const width = this.#rows[0].length / this.#channels
    for (let y = Math.max(Math.round(top), 0); y < Math.min(Math.round(bottom), this.#rows.length); y++) {
      for (let x = Math.max(Math.round(left), 0); x < Math.min(Math.round(right), width); x++) {
        pixels.push(this.at(x, y))
      }
    }

    return pixels
  }

  // How many of a box's pixels are plainly different in another picture, by a contrast of 3 or more.
  changes(other, box) {
    const others = other.within(box)
    return this.within(box).filter((pixel, at) => contrast(pixel, others[at]) >= 3).length
  }
}
