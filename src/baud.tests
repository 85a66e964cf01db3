fn bit_time_text(rate: SampleRate, baud: Str) -> Text {
  speed = Baud.read(baud) else return "not a number"
  bit_time = speed.bit_time(rate) else return "out of range"
  "{bit_time}"
}

test bit_time_text {
  1_000_000, "9600"                          => "104.167"
  48_000, "45.45"                            => "1056.106"
  1, ".25"                                   => "4.000"
  4001, "2000"                               => "2.001"
  4001, "2000.00000000000000000000000000001" => "2.000"
  3999, "2000"                               => "2.000"
  3999, "2000.001"                           => "out of range"
  1_000_000_000, "1"                         => "1000000000.000"
  1_000_000_000, "0.999999"                  => "out of range"
  Int.max_value(), "0.001"                   => "out of range"
  Int.max_value(), "9223372036854775.807"    => "1000.000"
  1000, "0"                                  => "out of range"
  1000, "-100"                               => "not a number"
  1000, "1.2.3"                              => "not a number"
  1000, "."                                  => "not a number"
}

test "a baud is shown as it was written" {
  text = each("9600", "45.45", "0.010")
  expect Baud.read(text).map(baud => "{baud}") == text
}
