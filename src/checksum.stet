// Works out the CRC-32 of a file from pieces that were read separately, on any core.
//
// A CRC is a polynomial over single bits, with the lowest power in the top bit. Each byte that
// follows a piece multiplies that piece's CRC by x^8, so the whole is a sum of such products.
import crc

const polynomial: u32 = 0xedb8_8320

// What 1, 2, 4, 8 and so on bytes multiply a CRC by.
const factors: List<u32> = squares(0x0080_0000, 57)

// Returns a piece's share of the whole CRC, which is the exclusive or of all the shares.
pub fn share(piece: [u8], bytes_after: Size) -> u32 {
  var product = crc.crc32(0, piece), bits = bytes_after
  for factor in factors {
    if bits & 1 == 1 { product = multiply(product, factor) }
    bits >>= 1
  }

  product
}

fn squares(first: u32, count: Size) -> List<u32> {
  var all: List<u32> = [first]
  for at in 1..count { all.push(multiply(all[at - 1], all[at - 1])) }
  all
}

fn multiply(a: u32, b: u32) -> u32 {
  var product = u32(0), shifted = b
  for bit in reverse 0..32 {
    product ^= shifted * ((a >> bit) & 1)
    shifted = (shifted >> 1) ^ (polynomial * (shifted & 1))
  }

  product
}

test "the shares of any pieces make up the whole CRC" (a: List<u8>, b: List<u8>, zeros: u16) {
  c = List.filled(zeros, u8(0))
  expect share(a, b.size + c.size) ^ share(b, c.size) ^ share(c, 0) == crc.crc32(0, a + b + c)
}
