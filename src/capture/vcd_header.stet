// The declarations that begin a Value Change Dump. Each runs from a keyword to `$end`, on any
// number of lines.
import ./choice { Choice }
import ./fault { Fault }

// The chosen channel's identifier code, and the power of ten that turns a time into femtoseconds.
pub data Definitions { code: List<u8>, places: Int }

type Keyword = timescale | scope | upscope | variable | enddefinitions | dump | end | other

table keyword_of(word: [u8]) -> Keyword {
  "$timescale"      => :timescale
  "$scope"          => :scope
  "$upscope"        => :upscope
  "$var"            => :variable
  "$enddefinitions" => :enddefinitions
  "$dumpvars" or "$dumpall" or "$dumpon" or "$dumpoff" => :dump
  "$end"            => :end
  else              => :other
}

// Whether a word begins or ends a block of values.
pub fn is_dump_keyword(word: [u8]) -> Bool { keyword_of(word) is :dump | :end }

// Each is a thousand times the one before.
const units: List<[u8]> = ["fs", "ps", "ns", "us", "ms", "s"]
const magnitudes: List<[u8]> = ["1", "10", "100"]

// These may be declared with a size of 1, though they aren't bits.
const other_types: List<[u8]> = ["real", "realtime", "string"]

// A declaration that has more than any line can hold must have lost its `$end`.
const max_declaration_bytes = 65_536

pub type Header {
  choice: Choice<List<u8>>,
  scopes: Scopes,
  places: Int? = none,
  // The declaration in progress, and its words with a space after each.
  keyword: Keyword? = none,
  text: List<u8> = [],
}

pub fn Header.new(take wanted: List<u8>?) -> Header {
  scopes = Scopes { needed_bytes: max(wanted?.size else 0, listed_path_bytes) }
  Header { choice: Choice(wanted), scopes }
}

// Returns none until the header's last word.
pub fn Header.read_word(edit self, word: [u8]) -> Definitions? {
  next = keyword_of(word)
  keyword = @keyword else {
    if not word.starts_with("$") or next is :dump | :end { fail Fault.bad_declaration }
    @keyword = next
    return none
  }

  if next is :end {
    @keyword = none
    return @declare(keyword, replace(edit @text, []).words().list())
  }

  // That's a comment, a date, a version, or some tool's own addition.
  if keyword is :other { return none }
  if next is not :other or @text.size + word.size > max_declaration_bytes {
    fail Fault.bad_declaration
  }

  @text.extend(word)
  @text.push(' ')
  none
}

fn Header.declare(edit self, keyword: Keyword, words: [[u8]]) -> Definitions? {
  match keyword {
    :timescale if @places is none =>
      @places = places_of(words.join("")) else fail Fault.bad_timescale
    :scope if words.size > 0 => @scopes.enter(words[1..].join(" "))
    :upscope if words.is_empty() => @scopes.leave()
    :variable if words.size >= 4 => @add_variable(words[0], words[1], words[2], words[3..])
    :enddefinitions if words.is_empty() => {
      places = @places else fail Fault.no_timescale
      return Definitions { code: @choice.id(), places }
    }
    :other => {}
    else => fail Fault.bad_declaration
  }

  none
}

fn places_of(timescale: [u8]) -> Int? {
  size = timescale.skip(0, ascii_set("01"))
  (try magnitudes.find(timescale[..size])) + 3 * (try units.find(timescale[size..]))
}

// A name may be followed by the bit of a bus that it stands for, as in `data [3]`.
fn Header.add_variable(edit self, kind: [u8], size: [u8], code: [u8], name: [[u8]]) {
  bits = size.parse_size_clamped() else fail Fault.bad_declaration
  if bits != 1 or other_types.has(kind) { return }

  written = name.join(" ")
  (bare, index) = written.cut_bytes(" [")
  joined = if index is some(rest) { concat([bare, "[", rest]) } else { copy bare }
  @choice.offer(copy code, @scopes.path, [joined, written, bare])
}

// A message shows this much of a path, however deep the scopes go.
const listed_path_bytes = 1000

// The path has a dot after each open scope's name. Once it's longer than the wanted name, no full
// name can match, so deeper scopes are only counted.
type Scopes { needed_bytes: Size, path: List<u8> = [], starts: List<Size> = [], deeper: Size = 0 }

fn Scopes.enter(edit self, name: [u8]) {
  if @path.size > @needed_bytes {
    @deeper += 1
  } else {
    @starts.push(@path.size)
    @path.extend(name)
    @path.push('.')
  }
}

fn Scopes.leave(edit self) {
  if @deeper > 0 {
    @deeper -= 1
  } else {
    @path.truncate(@starts.pop() else fail Fault.bad_declaration)
  }
}
