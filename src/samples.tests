// Numbers for the tests, and their values as the standard library's big integers.
import big
import io
import random
import ./pieces { Operand }
import ./sizes { Sizes }

// Random words almost never carry far, so most kinds are made of the words that do.
pub type Kind = noise | ones | zeros | edges | runs | one_bit

pub fn sample(kind: Kind, size: Size, seed: Int) -> List<u8> {
  var rng = random.new(seed), bytes = List<u8>()
  while bytes.size < size {
    match kind {
      :noise => bytes.push(u8(rng.below(256)))
      :ones => bytes.push(255)
      :zeros | :one_bit => bytes.push(0)
      :edges => bytes.put_le64([u64(0), 1, 1 << 63, u64.max_value()][rng.below(4)])
      :runs => bytes.grow_by(1 + rng.below(size), [u8(0), 255, 255][rng.below(3)])
    }
  }

  bytes.truncate(size)
  if kind is :one_bit and size > 0 { bytes[rng.below(size)] = u8(1) << rng.below(8) }
  bytes
}

// Saves the bytes in a file, and opens that.
pub fn operand_of(path: Path, bytes: [u8]) -> Operand {
  io.save(path, bytes, durable: false)
  Operand.open(path)
}

// The sizes of two operands that aren't one file.
pub fn sizes_for(long: Size, short: Size) -> Sizes { Sizes { long, short, is_square: false } }

pub fn value(bytes: [u8]) -> big.Integer { big.Nat.from_bytes(bytes.reversed()).to_integer() }

// The value of `amount` when it stands `size` bytes up.
pub fn placed(amount: Int, size: Size) -> big.Integer { big.Integer.from_int(amount).shl(8 * size) }

// An element modulo 2^n + 1, whose body has `size` bytes.
pub fn element(kind: Kind, size: Size, top: Int, seed: Int) -> List<u8> {
  concat([sample(kind, size, seed), u64.wrap(top).le_bytes()])
}

// The remainder of a number modulo 2^n + 1, where n is `size` bytes.
pub fn reduced(number: big.Integer, size: Size) -> big.Integer {
  (number.div_rem_floor(placed(1, size).add_int(1)) else panic("the modulus isn't 0")).remainder
}

// The number from 0 to 2^n that an element stands for.
pub fn residue(element: [u8]) -> big.Integer {
  reduced(big.Integer.from_signed_bytes(element.reversed()), element.size - 8)
}

// The bytes of a product over 256^dropped, rounded down, as the program should write them.
pub fn product_of(a: [u8], b: [u8], dropped: Int = 0) -> List<u8> {
  value(a).mul(value(b)).magnitude.shr(8 * dropped).bytes().reversed()
}

// All of a product's words, with the bytes that are to be dropped after the others.
pub fn draft_of(a: [u8], b: [u8], dropped: Int) -> List<u8> {
  var whole = product_of(a, b)
  whole.grow_to((a.size + b.size).round_up(8), 0)
  cut = min(dropped, whole.size)
  concat([whole[cut..], whole[..cut]])
}

// A number of bytes to drop from a product of this size. It's none for a third of the seeds, and
// otherwise anywhere up to a little past the top.
pub fn cut_for(product_size: Int, seed: Int) -> Int {
  var rng = random.new(seed)
  if rng.below(3) == 0 { 0 } else { rng.below(product_size + 12) }
}

// One of slots.stet's slots, whose body has `size` bytes.
pub fn slot_of(kind: Kind, size: Size, twist: Int, seed: Int) -> List<u8> {
  var slot = element(kind, size, seed % 3 - 1, seed)
  slot.put_le64(u64(twist))
  slot.grow_to(size + 64, 0)
  slot
}

// The number from 0 to 2^n that a slot stands for.
pub fn stands_for(slot: [u8]) -> big.Integer {
  size = slot.size - 64
  reduced(residue(slot[..size + 8]).shl(Int(slot.load_le64(size + 8)) % (16 * size)), size)
}
