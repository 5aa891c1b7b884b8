// The transform of transform.stet on a strip of slots, cut short to any number of values, so that a
// product just past a power of two doesn't cost twice as much. It follows van der Hoeven's
// truncated Fourier transform.
//
// A node is given by its twist: its polynomials are modulo x^m - 2^twist, for a power of two m.
must only panic explicitly

import ./powers
import ./slots { Ring }

part proofs/truncated

// A line has a range of slots to itself, or alternates with another.
pub type Step = Int where 1 <= it <= 2

// The coefficients or values of one polynomial: number k is in slot `first + k * step`.
pub data Line { ring: Ring, first: Size, step: Step }

pub fn Line.at(self, k: Size) -> Int { @first + k * @step }

// Whether a strip of this size has the line's first `count` slots.
pub spec fn Line.fits(self, size: Int, count: Int) -> Bool {
  count >= 1 and @ring.has(size, @first + (count - 1) * @step)
}

// Whether a node of `span` coefficients can be split all the way down. Each level halves a twist,
// and adds n to some, and they have to stay whole numbers.
pub spec fn has_roots(ring: Ring, twist: Int, span: Int) -> Bool {
  opaque

  claim if result {
    1 <= span <= 2 * ring.bits() and 0 <= twist <= 2 * ring.bits()
  }

  1 <= span <= 2 * ring.bits()
    and span.is_power_of_two()
    and 0 <= twist <= 2 * ring.bits()
    and twist % span == 0
}

fn Line.from(self, k: Size) -> Line {
  proved require @at(k) <= 1 << 56

  Line { ..self, first: @at(k) }
}

// The least power of two that's at least `count`.
pub fn span_of(count: Size) -> Int {
  claim result.is_power_of_two() and count <= result < 2 * max(count, 1)

  1 << max(count - 1, 0).bit_width()
}

// The slots that a transform to or from `count` values works in.
pub fn slots_for(count: Size) -> Int {
  claim if count >= 1 { count <= result <= span_of(count) }

  half = span_of(count) / 2
  half + span_of(count - half)
}

// The number of parts that a node is split into at once. An odd level goes first.
pub fn parts_of(span: Int) -> Int {
  if span.trailing_zeros() % 2 == 1 { 2 } else { 4 }
}

// The line and the twist of one of those parts.
pub fn Line.part(self, twist: Int, span: Int, part: Int) -> (Line, Int) {
  proved require span >= 2,
    has_roots(@ring, twist, span),
    0 <= part < parts_of(span),
    @at(span - 1) <= 1 << 56
  claim result.0.ring == @ring
    and result.0.step == @step
    and result.0.first == @at(part * (span / parts_of(span)))
  claim has_roots(@ring, result.1, span / parts_of(span))

  proof parts_have_roots(@ring, twist, span)
  (parts, bits) = (parts_of(span), @ring.bits())
  turn = if parts == 2 { part * bits } else { part % 2 * bits + part / 2 * (bits / 2) }
  (@from(part * (span / parts)), twist / parts + turn)
}

// Replaces a node's `span` coefficients by those of its parts.
pub fn Line.split(self, edit strip: [u8], twist: Int, span: Int, edit spare: [u8]) {
  proved require span >= 2,
    has_roots(@ring, twist, span),
    @fits(strip.size, span),
    spare.size == @ring.element_size()

  (share, root) = (span / parts_of(span), twist / parts_of(span))
  for k in 0..share {
    for j in 1..parts_of(span) { @ring.turn(edit strip, @at(k + j * share), j * root) }
    if parts_of(span) == 2 {
      @ring.butterfly(edit strip, @at(k), @at(k + share), edit spare)
    } else {
      four = [@at(k), @at(k + share), @at(k + 2 * share), @at(k + 3 * share)]
      @ring.double_butterfly(edit strip, four, false, edit spare)
    }
  }
}

// Undoes `split`, but leaves the coefficients multiplied by the number of parts.
pub fn Line.join(self, edit strip: [u8], twist: Int, span: Int, edit spare: [u8]) {
  proved require span >= 2,
    has_roots(@ring, twist, span),
    @fits(strip.size, span),
    spare.size == @ring.element_size()

  proof parts_have_roots(@ring, twist, span)
  (share, root) = (span / parts_of(span), twist / parts_of(span))
  for k in 0..share {
    if parts_of(span) == 2 {
      @ring.butterfly(edit strip, @at(k), @at(k + share), edit spare)
    } else {
      four = [@at(k), @at(k + 2 * share), @at(k + share), @at(k + 3 * share)]
      @ring.double_butterfly(edit strip, four, true, edit spare)
    }

    for j in 1..parts_of(span) { @ring.turn(edit strip, @at(k + j * share), -j * root) }
  }
}

// These two go depth first, so that the lower levels run in the processor's cache.
fn Line.forward_whole(self, edit strip: [u8], twist: Int, span: Int, edit spare: [u8]) {
  proved require has_roots(@ring, twist, span),
    @fits(strip.size, span),
    spare.size == @ring.element_size()

  if span == 1 { return }
  proof parts_have_roots(@ring, twist, span)
  @split(edit strip, twist, span, edit spare)
  for part in 0..parts_of(span) {
    (line, below) = @part(twist, span, part)
    line.forward_whole(edit strip, below, span / parts_of(span), edit spare)
  }
}

fn Line.inverse_whole(self, edit strip: [u8], twist: Int, span: Int, edit spare: [u8]) {
  proved require has_roots(@ring, twist, span),
    @fits(strip.size, span),
    spare.size == @ring.element_size()

  if span == 1 { return }
  proof parts_have_roots(@ring, twist, span)
  for part in 0..parts_of(span) {
    (line, below) = @part(twist, span, part)
    line.inverse_whole(edit strip, below, span / parts_of(span), edit spare)
  }

  @join(edit strip, twist, span, edit spare)
}

// Turns `known` coefficients into the first `count` values, at the roots of the least node that has
// as many. The coefficients above them are zero, whatever their slots hold.
pub fn Line.forward(self, edit strip: [u8], twist: Int, known: Int, count: Int, edit spare: [u8]) {
  require 1 <= known, 1 <= count <= 1 << 20, known <= span_of(count)
  proved require has_roots(@ring, twist, span_of(count)), spare.size == @ring.element_size()
  proved require @fits(strip.size, max(known, slots_for(count)))
  claim never allocates

  span = span_of(count)
  if span == 1 { return }
  proof halves_have_roots(@ring, twist, count)
  if count == span and parts_of(span) == 4 and 2 * known > span {
    for k in known..span { strip.chunk(@at(k), @ring.slot_size()).fill(0) }
    return @forward_whole(edit strip, twist, span, edit spare)
  }

  // The upper half's few values only need its remainder modulo a node of `upper` coefficients.
  (half, upper_twist) = (span / 2, twist / 2 + @ring.bits())
  upper = span_of(count - half)
  wrap = upper_twist / (half / upper)
  for k in 0..min(known, half) {
    if half + k < known {
      @ring.turn(edit strip, @at(half + k), twist / 2)
      @ring.butterfly(edit strip, @at(k), @at(half + k), edit spare)
    } else if k < upper {
      @ring.duplicate(edit strip, @at(k), @at(half + k))
    }

    if k >= upper {
      from = if half + k < known { half + k } else { k }
      @ring.add(edit strip, @at(half + k % upper), @at(from), k / upper * wrap, edit spare)
    }
  }

  @forward(edit strip, twist / 2, min(known, half), half, edit spare)
  @from(half).forward(edit strip, wrap, min(known, upper), count - half, edit spare)
}

// Turns the first `count` values of a polynomial that has `count` coefficients into those.
pub fn Line.inverse(self, edit strip: [u8], twist: Int, count: Int, edit spare: [u8]) {
  require 1 <= count <= 1 << 20
  proved require has_roots(@ring, twist, span_of(count)), spare.size == @ring.element_size()
  proved require @fits(strip.size, slots_for(count))
  claim never allocates

  @inverse_below(edit strip, twist, count, false, edit spare)
}

// If the polynomial `has_more` coefficients, they're given in the node's other slots, and are lost.
fn Line.inverse_below(
  self,
  edit strip: [u8],
  twist: Int,
  count: Int,
  has_more: Bool,
  edit spare: [u8],
) {
  proved require 1 <= count <= 1 << 20,
    has_roots(@ring, twist, span_of(count)),
    spare.size == @ring.element_size()
  proved require @fits(strip.size, if has_more { span_of(count) } else { slots_for(count) })

  span = span_of(count)
  if count == span {
    @inverse_whole(edit strip, twist, span, edit spare)
    for k in 0..span { @ring.turn(edit strip, @at(k), -span.trailing_zeros()) }
    return
  }

  // The halves' polynomials are low + w * high and low - w * high. The first can be found whole,
  // and gives the second wherever `high` is known, which is from `rest` on.
  proof halves_have_roots(@ring, twist, count)
  (half, bits) = (span / 2, @ring.bits())
  (rest, upper) = (count - half, span_of(count - half))
  wrap = (twist / 2 + bits) / (half / upper)
  @inverse(edit strip, twist / 2, half, edit spare)
  if has_more {
    for k in rest..half {
      @ring.turn(edit strip, @at(half + k), twist / 2 + bits)
      @ring.add(edit strip, @at(k), @at(half + k), 0, edit spare)
      @ring.add(edit strip, @at(half + k), @at(k), 0, edit spare)
    }
  } else {
    for k in rest..upper { @ring.duplicate(edit strip, @at(k), @at(half + k)) }
  }

  // The second's values are those of its remainder modulo a node of `upper` coefficients. What's
  // known is folded into that remainder's top, and taken back out of the part that's found.
  second = if has_more { @from(half) } else { self }
  for k in upper..half {
    if k % upper < rest { continue }
    @ring.add(edit strip, @at(half + k % upper), second.at(k), k / upper * wrap, edit spare)
  }

  @from(half).inverse_below(edit strip, wrap, rest, true, edit spare)
  for k in upper..half {
    if k % upper >= rest { continue }
    @ring.add(edit strip, @at(half + k % upper), second.at(k), k / upper * wrap + bits, edit spare)
  }

  for k in 0..rest {
    @ring.butterfly(edit strip, @at(k), @at(half + k), edit spare)
    @ring.turn(edit strip, @at(k), -1)
    @ring.turn(edit strip, @at(half + k), -1 - twist / 2)
  }
}
