// Numbers for the tests, and their values as the standard library's big integers.
import big
import random

// Random words almost never carry far, so most kinds are made of the words that do.
pub type Kind = noise | ones | zeros | edges | runs | one_bit

pub fn sample(kind: Kind, size: Size, seed: Int) -> List<u8> {
  var rng = random.new(seed), bytes = List<u8>()
  while bytes.size < size {
    match kind {
      :noise => bytes.push(u8(rng.below(256)))
      :ones => bytes.push(255)
      :zeros | :one_bit => bytes.push(0)
      :edges => bytes.put_le64([u64(0), 1, 1 << 63, u64.max_value()][rng.below(4)])
      :runs => bytes.grow_by(1 + rng.below(size), [u8(0), 255, 255][rng.below(3)])
    }
  }

  bytes.truncate(size)
  if kind is :one_bit and size > 0 { bytes[rng.below(size)] = u8(1) << rng.below(8) }
  bytes
}

pub fn value(bytes: [u8]) -> big.Integer { big.Nat.from_bytes(bytes.reversed()).to_integer() }

// The value of `amount` when it stands `size` bytes up.
pub fn placed(amount: Int, size: Size) -> big.Integer { big.Integer.from_int(amount).shl(8 * size) }
