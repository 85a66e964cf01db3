// Says in a few words what a capture holds, for the tests of each format.
import ./capture { Capture }
import ./choice { NoChoice }
import ./text { BadLine, NoHeader }

// Returns the first level, the edges and the end, and then any fault, as in "high 3 7 to 10".
pub fn outline(take capture: Capture, text: [u8], piece_size: Size = 7) -> Text {
  var trouble = ""
  {
    for piece in text.chunks(piece_size) { capture.add(piece) }
    capture.finish()
  } catch failure {
    match failure {
      NoChoice(e) => return e.message()
      NoHeader(_) => return "no header"
      BadLine(e) if e.is_in_header => return "header line {e.number} {e.fault.name}"
      BadLine(e) => trouble = ", line {e.number} {e.fault.name}"
    }
  }

  whole = capture.levels.stretch()
  edges = whole.edges.map(edge => " {edge}").join("")
  "{if whole.was_high { "high" } else { "low" }}{edges} to {whole.end}{trouble}"
}
