import ./capture { Capture }
import ./reading { outline }

// There's a sample each second.
fn only_channel(text: Str) -> Text { outline(Capture.of_csv(none, 1), text) }

fn channel_rx(text: Str) -> Text { outline(Capture.of_csv(copy "RX".bytes, 1), text) }

test only_channel {
  "T,A\n-2,1\n1,0\n3,0\n5,1\n7,1"       => "high 3 7 to 10"
  "T,A\n0,1\n0.4,0\n2,1\n2.1,0\n3,1\n"  => "low 3 to 4"
  "\u{feff}; A,B\r\n\r\n \"T\" , \"A\"\r\n#\n  \n \"0\" , 1 \r\r\n2,\"0\"\r" => "high 2 to 3"
  "T,A\n"                               => "low to 0"
  "T,A\n0,1\n\n# note\n2,0\n1,1\n9,1\n" => "high 2 to 3, line 6 backward"
  "T,A\n0,1\n2,x\n"                     => "high to 1, line 3 bad_level"
  "T,A\n0,1\n2,1.0\n"                   => "high to 1, line 3 bad_level"
  "T,A\n0,1\n2,\n"                      => "high to 1, line 3 bad_level"
  "T,A\n0,1\n2\n"                       => "high to 1, line 3 field_count"
  "T,A\n0,1\n2,0,\n"                    => "high to 1, line 3 field_count"
  "T,A\nT,1\n"                          => "low to 0, line 2 bad_time"
  "T,A\n0,1\n1e11,0\n"                  => "high to 1, line 3 distant"
  ""                                    => "no header"
  "; T,A\n\n"                           => "no header"
  "\n0.0,1\n1,0\n"                      => "header line 2 no_header"
  "T\n0\n"                              => "the capture has no channels"
  "T,A,B\n"                             => `--channel has to pick just one. The channels are "A", "B"`
}

test channel_rx {
  "T,A,RX,B\n0,,1,3.3 V\n2,\",0,\"\n" => "high 2 to 3"
  "T,\"A, B\",RX\n0,\"1,0\",1\n2, \"a \"\",\"\" b\" ,0" => "high 2 to 3"
  "T,5\",A,RX\n0,5\",\"0,1\",1\n"     => "high to 1"
  "RX,rx,RX2\n"                       => `there's no such channel. The channels are "rx", "RX2"`
  "T,RX,RX\n"                         => `--channel has to pick just one. The channels are "RX", "RX"`
}

test "only the first 32 channels are listed, but any can be picked" {
  header = "T" + List.filled_by(40, i => ",D{i}").join("")
  expect channel_rx(header).ends_with(`"D30", "D31" and 8 more`)
  expect channel_rx("{header},RX\n0{",".repeat(41)}1") == "high to 1"
}

test "a line may have 65,536 bytes, apart from its ending and a byte order mark" {
  (ending, piece_size) = (each("\n", "\r\n", ""), each(1, 4096, 100_000))
  extra = each(0, 1, 4)
  row = "T,A\n0,1\n" + "2,0".pad_end(65_536 + extra) + ending
  expect outline(Capture.of_csv(none, 1), row, piece_size)
    == if extra == 0 { "high 2 to 3" } else { "high to 1, line 3 too_long" }

  header = each("", "\u{feff}") + "T,A".pad_end(65_536 + extra) + ending
  expect outline(Capture.of_csv(none, 1), header, piece_size)
    == if extra == 0 { "low to 0" } else { "header line 1 too_long" }
}
