// What every method's planner is given, and how it refuses.

// The sum of two files' sizes.
pub type ProductSize = Int where 0 <= it <= 1 << 57

// The operands' sizes, and whether they're one file.
pub data Sizes { long: Size, short: Size, is_square: Bool }
  where short <= long and (short == long or not is_square)

pub fn Sizes.product(self) -> ProductSize { @long + @short }

// `least` is the smallest limit that would do.
pub data TooLittleMemory { least: Int }
