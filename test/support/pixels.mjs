// Reads a screenshot's pixels, by WCAG's measures of luminance and contrast.
import { inflateSync } from "node:zlib"

// From 1, for none, to 21, for black on white.
export const contrast = (one, other) => (Math.max(one, other) + 0.05) / (Math.min(one, other) + 0.05)

const linear = Array.from({ length: 256 }, (_, byte) => {
  const level = byte / 255
  return level <= 0.04045 ? level / 12.92 : ((level + 0.055) / 1.055) ** 2.4
})

function paeth(left, above, corner) {
  const [a, b, c] = [above - corner, left - corner, left + above - 2 * corner].map(Math.abs)
  return a <= b && a <= c ? left : b <= c ? above : corner
}

// Takes a PNG of 8-bit RGB or RGBA. Returns a function that lists the luminances in a box of it.
export function luminances(png) {
  const [width, height, channels] = [png.readUInt32BE(16), png.readUInt32BE(20), png[25] === 6 ? 4 : 3]
  const chunks = []
  for (let at = 8; at < png.length; at += 12 + png.readUInt32BE(at)) {
    if (png.toString("latin1", at + 4, at + 8) === "IDAT") {
      chunks.push(png.subarray(at + 8, at + 8 + png.readUInt32BE(at)))
    }
  }

  // Each row is a byte that names its filter, and then its differences from that filter's guesses.
  const bytes = inflateSync(Buffer.concat(chunks)), stride = 1 + width * channels
  for (let row = 0; row < bytes.length; row += stride) {
    const filter = bytes[row]
    for (let at = row + 1; filter > 0 && at < row + stride; at++) {
      const hasLeft = at > row + channels
      const left = hasLeft ? bytes[at - channels] : 0, above = row > 0 ? bytes[at - stride] : 0
      if (filter === 1) bytes[at] += left
      else if (filter === 2) bytes[at] += above
      else if (filter === 3) bytes[at] += (left + above) >> 1
      else bytes[at] += paeth(left, above, hasLeft && row > 0 ? bytes[at - stride - channels] : 0)
    }
  }

  return box => {
    const found = []
    for (let y = Math.max(0, Math.round(box.top)); y < Math.min(height, Math.round(box.bottom)); y++) {
      for (let x = Math.max(0, Math.round(box.left)); x < Math.min(width, Math.round(box.right)); x++) {
        const at = y * stride + 1 + x * channels
        found.push(0.2126 * linear[bytes[at]] + 0.7152 * linear[bytes[at + 1]] + 0.0722 * linear[bytes[at + 2]])
      }
    }

    return found
  }
}
