fn femtoseconds(text: Str) -> Text {
  time = parse_seconds(text) catch fault { return fault.name }
  "{time}"
}

test femtoseconds {
  "0"                            => "0"
  "1.5"                          => "1500000000000000"
  "+.5"                          => "500000000000000"
  "-2."                          => "-2000000000000000"
  "3.305E-1"                     => "330500000000000"
  "0.00012e+4"                   => "1200000000000000"
  "0.0000000000000019"           => "1"
  "-19e-16"                      => "-1"
  "1e-99999999999999999999"      => "0"
  "0e99999999999999999999"       => "0"
  "1e99999999999999999999"       => "distant"
  "-1e10"                        => "-10000000000000000000000000"
  "10000000000.0000000000000009" => "10000000000000000000000000"
  "10000000000.000000000000001"  => "distant"
  "-10000000000.000000000000001" => "distant"
}

test "a time has to be a decimal number" {
  text =
    each("", ".", "-", "+-1", "1e", "e1", "1e1.5", "1e1e1", "1.2.3", "1 2", "0x10", "nan", "1e-99x")
  expect femtoseconds(text) == "bad_time"
}

test "a time can have any number of digits" {
  zeros = "0".repeat(30_000)
  expect femtoseconds("{zeros}7{zeros}e-30015") == "7"
  expect femtoseconds("0.{zeros}7e29986") == "7"
}

test "moving the point and the exponent together changes nothing" (number: u32, shift: u8) {
  expected = "{i128(number) * 1000}"
  expect femtoseconds("{number}{"0".repeat(shift)}e-{12 + Int(shift)}") == expected
  expect femtoseconds("0.{"0".repeat(shift)}{number.zero_pad(10)}e{Int(shift) - 2}") == expected
}

// Returns the times' samples, up to the first fault.
fn samples(rate: SampleRate, times: Str) -> Text {
  var timeline = Timeline(rate), found = List<Text>()
  for time in times.words() {
    sample = timeline.advance(parse_seconds(time)) catch fault {
      found.push(fault.name)
      break
    }

    found.push("{sample}")
  }

  found.join(" ")
}

test samples {
  1000, "-0.002 -0.0015 -0.0015 0.000499999999999 0.0005" => "0 1 1 2 3"
  1000, "0.0004 0.0008 0.0009"                            => "0 0 1"
  1000, "1 1.0002 1.0001"                                 => "0 0 backward"
  1_000_000_000, "1799314249.000000001 1799314249.0000000025" => "0 2"
  1_000_000_000, "5 1000005.000000000499999 1000005.0000000005" => "0 1000000000000000 late"
  1, "-1e10 1e10"                                         => "0 20000000000"
  Int.max_value(), "-1e10 1e10"                           => "0 late"
  Int.max_value(), "0 1e-15"                              => "0 9223"
}
