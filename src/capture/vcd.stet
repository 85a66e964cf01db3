// A Value Change Dump. After its header it has times and values, with any white space between them.
import ./fault { Fault }
import ./levels { Levels, Step }
import ./times { Time, Timeline, from_digits }
import ./vcd_header { Definitions, Header, is_dump_keyword }

const binary_digits = ascii_set("01xXzZ")

// A VHDL simulator also writes the rest of its nine values.
const logic_digits = ascii_set("01xXzZuUwWlLhH-")

pub type Vcd { header: Header, timeline: Timeline, body: Body? = none }

pub fn Vcd.new(take wanted: List<u8>?, timeline: Timeline) -> Vcd {
  Vcd { header: Header(wanted), timeline }
}

pub fn Vcd.has_header(self) -> Bool { @body is not none }

pub fn Vcd.read_line(edit self, line: [u8], number: Size, edit levels: Levels) {
  earlier_steps = @body?.steps.size else 0
  for word in line.words() {
    if edit @body is some(body) {
      body.read_word(word, number)
    } else if @header.read_word(word) is some(definitions) {
      @body = Body { definitions, timeline: @timeline }
    }
  }

  edit body = @body else return
  count = match body.open?.line {
    none => body.steps.size
    some(begun) => if begun == number { earlier_steps } else { 0 }
  }

  for step in body.steps[..count] { levels.add(step) }
  body.steps.remove_range(0, count)
}

// Returns the line that began a comment which hasn't ended, or a value whose code hasn't come.
pub fn Vcd.unfinished_line(self) -> Size? { (try @body).open?.line }

type Body {
  definitions: Definitions,
  timeline: Timeline,
  // Where the latest time falls.
  sample: Size? = none,
  open: Open? = none,
  // No part of a bad line counts, so its steps wait here until all that it began has ended well.
  steps: List<Step> = [],
}

data Open { line: Size, what: Opened }
type Opened = comment | value(Value)

// What a value would mean for the channel. A real or a wide vector can't be its own, and nor
// can a value that the standard doesn't have.
type Value = level(is_high: Bool) | unknown | unsuitable | nonstandard

fn Body.read_word(edit self, word: [u8], line: Size) {
  match @open?.what {
    some(:comment) => if word == "$end" { @open = none }
    some(:value(value)) => {
      @open = none
      @change(word, value)
    }
    none => if @begin(word) is some(what) { @open = Open { line, what } }
  }
}

// Returns what the word has begun, unless it's complete by itself.
fn Body.begin(edit self, word: [u8]) -> Opened? {
  rest = word[1..]
  match word[0] {
    '#' => @steps.push(Step { sample: @move_to(from_digits(rest, [], @definitions.places)) })
    'b' | 'B' if is_made_of(rest, logic_digits) => return :value(value_of(rest))
    'r' | 'R' if is_real(rest) => return :value(:unsuitable)
    's' | 'S' => return :value(:nonstandard)
    '$' if word == "$comment" => return :comment
    '$' if is_dump_keyword(word) => {}
    digit if logic_digits.has(digit) and not rest.is_empty() => @change(rest, value_of(word[..1]))
    else => fail Fault.bad_token
  }

  none
}

fn Body.move_to(edit self, time: Time) -> Size {
  sample = @timeline.advance(time)
  @sample = sample
  sample
}

fn Body.change(edit self, code: [u8], value: Value) {
  if code != @definitions.code { return }
  is_high: Bool? = match value {
    :level(given) => given
    :unknown => none
    :unsuitable => fail Fault.not_a_bit
    :nonstandard => fail Fault.bad_token
  }

  sample = @sample else @move_to(0)
  @steps.push(Step { sample, is_high })
}

fn is_made_of(digits: [u8], allowed: AsciiSet) -> Bool {
  not digits.is_empty() and digits.skip(0, allowed) == digits.size
}

fn is_real(text: [u8]) -> Bool {
  text.utf8() is some(number) and (number.to_float() else number.to_inf_or_nan()) is not none
}

fn value_of(digits: [u8]) -> Value {
  if not is_made_of(digits, binary_digits) { return :nonstandard }
  match digits[digits.skip(0, "0")..] {
    [] => :level(false)
    ['1'] => :level(true)
    [_] => :unknown
    else => :unsuitable
  }
}
