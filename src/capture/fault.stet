// What can be wrong with a line of a capture.
pub table Fault   | message: LogLine {
  too_long        | "it's over 65,536 bytes long"
  bad_time        | "the time isn't a number"
  backward        | "the time goes backward"
  distant         | "the time is beyond 10^10 seconds"
  late            | "the time falls past sample 10^15"
  no_header       | "the header is missing"
  field_count     | "it doesn't have as many fields as the header"
  bad_level       | "the channel isn't 0 or 1"
  bad_declaration | "the header has something that isn't a well-formed declaration"
  bad_timescale   | "the time scale isn't 1, 10 or 100 of s, ms, us, ns, ps or fs"
  no_timescale    | "the header has no $timescale"
  bad_token       | "it has something that isn't a time, a value or a comment"
  not_a_bit       | "the channel's value isn't one bit"
  unfinished      | "it begins a comment or a value that never ends"
}
