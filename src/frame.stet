// The bits of one word on the wire, with no regard to timing or polarity.
//
// A frame is a number whose bit 0 is sent first. It has a start bit of 0, the data with its lowest
// bit first, perhaps a parity bit, and a stop bit of 1.

pub type DataBits = Int where 5 <= it <= 8

pub table Parity | letter: Str {
  unchecked      | "N"
  even           | "E"
  odd            | "O"
}

pub data Shape { data_bits: DataBits, parity: Parity }

pub const usual_shape = Shape { data_bits: 8, parity: :unchecked }
pub const shapes: List<Shape> = list_shapes()

// The fewest and the most bits that a frame has.
pub const min_length = 7
pub const max_length = 11

fn list_shapes() -> List<Shape> {
  var found = List<Shape>()
  for data_bits in 5..=8 {
    for parity in Parity.all { found.push(Shape { data_bits, parity }) }
  }

  found
}

Shape is Shown {
  fn text(self) -> Text { "{@data_bits}{@parity.letter}1" }
}

pub Shape is FromText {
  misfit = "must be like 8N1: 5 to 8 data bits, N, E or O, and 1 however many stop bits"

  fn read(text: Str) -> Shape? { shapes.first_where(shape => "{shape}" == text.upper_ascii()) }
}

pub fn Shape.has_parity(self) -> Bool { @parity is not :unchecked }

// Counts the start and stop bits too.
pub fn Shape.length(self) -> Int {
  claim min_length <= result <= max_length

  @data_bits + if @has_parity() { 3 } else { 2 }
}

pub fn Shape.can_carry(self, value: u8) -> Bool { Int(value) < 1 << @data_bits }

pub fn Shape.parity_mask(self) -> u16 {
  if @has_parity() { u16(2) << @data_bits } else { 0 }
}

pub fn Shape.stop_mask(self) -> u16 { u16(1) << (@length() - 1) }

pub fn Shape.encode(self, value: u8) -> u16 {
  require @can_carry(value)

  needs_one = (value.count_ones() % 2 == 1) == (@parity is :even)
  (u16(value) << 1) | (if needs_one { @parity_mask() } else { 0 }) | @stop_mask()
}

pub data Contents { value: u8, has_bad_parity: Bool, has_bad_stop: Bool }

// Ignores the start bit, and any bits after the stop bit.
pub fn Shape.decode(self, frame: u16) -> Contents {
  claim every at in 0..8 {
    has_bit(result.value, at) == (at < @data_bits and has_bit(frame, at + 1))
  }

  claim result.has_bad_stop
    == (bit(frame, @data_bits + if @parity is :unchecked { 1 } else { 2 }) == 0)
  claim result.has_bad_parity == match @parity {
    :unchecked => false
    :even => ones_after_start(frame, @data_bits + 1) % 2 == 1
    :odd => ones_after_start(frame, @data_bits + 1) % 2 == 0
  }

  data_mask = ((u16(1) << @data_bits) - 1) << 1
  is_odd = (frame & (data_mask | @parity_mask())).count_ones() % 2 == 1
  Contents {
    value: u8((frame & data_mask) >> 1),
    has_bad_parity: @has_parity() and is_odd != (@parity is :odd),
    has_bad_stop: frame & @stop_mask() == 0,
  }
}

spec fn bit(frame: u16, at: Int) -> Int {
  if 0 <= at < 16 { Int((frame >> at) & 1) } else { 0 }
}

// Counts the ones among the 6 to 9 bits that follow the start bit.
spec fn ones_after_start(frame: u16, count: Int) -> Int {
  bit(frame, 1)
    + bit(frame, 2)
    + bit(frame, 3)
    + bit(frame, 4)
    + bit(frame, 5)
    + bit(frame, 6)
    + (if count >= 7 { bit(frame, 7) } else { 0 })
    + (if count >= 8 { bit(frame, 8) } else { 0 })
    + (if count >= 9 { bit(frame, 9) } else { 0 })
}

pub proof fn decoding_undoes_encoding(shape: Shape, value: u8) {
  require shape.can_carry(value)

  claim shape.decode(shape.encode(value))
    == Contents { value, has_bad_parity: false, has_bad_stop: false }
}

// With parity, one wrong bit can't pass for a good word.
pub proof fn one_wrong_bit_is_noticed(shape: Shape, value: u8, at: Int) {
  require shape.can_carry(value), shape.has_parity(), 1 <= at < shape.length()

  spec damaged = shape.decode(shape.encode(value) ^ (u16(1) << at))
  claim damaged.has_bad_parity or damaged.has_bad_stop
}
