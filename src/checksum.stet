// The CRC-32 of a file whose parts are read by different cores.
import crc

// The checksum of some bytes, and how many there were.
pub data Checksum { value: u32 = 0, size: Int = 0 }

pub fn Checksum.add(edit self, bytes: [u8]) {
  @value = crc.crc32(@value, bytes)
  @size += bytes.size
}

// Adds the bytes that `later` was made from. Each of them multiplies what came before by x^8.
pub fn Checksum.join(edit self, later: Checksum) {
  for bit in 0..u64(later.size).bit_width() {
    if (later.size >> bit) & 1 == 1 { @value = multiply(@value, byte_powers[bit]) }
  }

  @value ^= later.value
  @size += later.size
}

// In these polynomials, the top bit is the constant term.
const polynomial: u32 = 0xedb8_8320
const x_to_the_8: u32 = 1 << 23

// Item k is x^(8 * 2^k).
const byte_powers: List<u32> = List.filled_by(64, k => {
  var power = x_to_the_8
  for _ in 0..k { power = multiply(power, power) }
  power
})

fn multiply(a: u32, b: u32) -> u32 {
  var product = u32(0), term = b
  for bit in reverse 0..32 {
    product ^= term * ((a >> bit) & 1)
    term = (term >> 1) ^ (polynomial * (term & 1))
  }

  product
}
