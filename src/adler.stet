// The Adler-32 checksum, which ends a PNG's pixel data.

pub const of_nothing: u32 = 1

const modulus = 65_521
const lanes = 32

// A lane's sums fit in a u32 for this many bytes.
const max_run = 4096 * lanes

// Returns the checksum of the earlier bytes followed by `bytes`.
pub simd fn update(earlier: u32, bytes: [u8]) -> u32 {
  var low = Int(earlier & 0xffff), high = Int(earlier >> 16), at: Size = 0
  while at + lanes <= bytes.size {
    // Each lane is a checksum of every 32nd byte, and the lanes are then weighted by their places.
    start = at
    end = min(start + max_run, bytes.size)
    var lows = [u32(0); lanes], highs = [u32(0); lanes]
    while at + lanes <= end {
      for k in 0..lanes {
        lows[k] = lows[k] +% u32(bytes[at + k])
        highs[k] = highs[k] +% lows[k]
      }

      at += lanes
    }

    high += low * (at - start)
    for k in 0..lanes {
      low += Int(lows[k])
      high += lanes * Int(highs[k]) - k * Int(lows[k])
    }

    low %= modulus
    high %= modulus
  }

  for byte in bytes[at..] {
    low += byte
    high += low
  }

  u32((high % modulus) * 65_536 + low % modulus)
}
