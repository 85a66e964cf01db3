// What can be wrong with a line of a capture.
pub table Fault | message: LogLine {
  bad_time      | "the time isn't a number"
  backward      | "the time goes backward"
  distant       | "the time is beyond 10^10 seconds"
  late          | "the time falls past sample 10^15"
}
