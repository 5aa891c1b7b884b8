import ./samples { sizes_for }

type Exponent = Int where 0 <= it <= 56

fn keeps_promise(short: Size) -> Bool {
  layouts(sizes_for(1 << 56, short)).any(stretch => stretch.memory(1) <= 16 * short + 4096)
}

// Rounding matters most here. The memory is the same for each size up to the next word, apart from
// the operand's own bytes, so the first is the tightest.
test "every short operand of up to 128K has stretches in 4K more than sixteen times its size" {
  expect keeps_promise(0)
  for short in 1..128 << 10 by word { expect keeps_promise(short) }
}

test "the longest short operands of each ring, and of all, have stretches in the promised memory" {
  expect keeps_promise(each(4088 << 16, 8184 << 17, 16376 << 18, (1 << 56) - 1) + each(0, 1))
}

test "every stretch is at least as long as the short operand, and has its roots of unity" (
  exponent: Exponent,
  fraction: u16,
) {
  short = Int((i128(1) << exponent) * (65536 - Int(fraction) / 2) / 65536)
  for stretch in layouts(sizes_for(1 << 56, short)) {
    expect stretch.size() >= short and stretch.size() % word == 0
    expect 2 * stretch.ring_bits() % truncated.span_of(stretch.pieces()) == 0
  }
}

fn outline(short: Size, limit: Int, cores: Int) -> Text {
  relay = choose(sizes_for(256 * mib, short), limit, cores)?.usual else return "none"
  "{relay.stretch.pieces()} of {relay.stretch.piece_size()} by {relay.workers}"
}

const mib = 1 << 20

test outline {
  0, 4 << 10, 4        => "16 of 32 by 1"
  1, 32 * mib, 4       => "64 of 4088 by 4"
  mib, 32 * mib, 4     => "768 of 4088 by 4"
  mib, 32 * mib, 1     => "1536 of 4088 by 1"
  mib, 17 * mib, 4     => "640 of 4088 by 2"
  4 * mib, 32 * mib, 4 => "none"
}

// Five lists of 1,152 slots would each be rounded up from 9.1 MiB to 10.
test "stretches leave room for the runtime to round their lists up" {
  expect outline(700 << 10, 47 * mib, 4) == "1088 of 4088 by 4"
  sizes = sizes_for(256 * mib, 700 << 10)
  expect Stretch { sizes, elements: :vector(Ring { size: 8192 }, 1152) }.memory(4) <= 47 * mib
}

test "the usual stretches aren't always the quickest" {
  choice = choose(sizes_for(2306, 57), 8565, 4) else panic("some fit")
  expect (choice.usual.stretch.pieces(), choice.usual.workers) == (16, 2)
  expect (choice.quickest.stretch.pieces(), choice.quickest.workers) == (32, 1)
}
