import ./capture { Capture }
import ./reading { outline }

// The header is line 1. The channel's code is `!`, and there's a sample for each unit of time.
fn after_header(text: Str) -> Text {
  header = "$timescale 1 s $end $var wire 1 ! tx $end $enddefinitions $end"
  outline(Capture.of_vcd(none, 1), "{header}\n{text}")
}

test after_header {
  ""                                        => "low to 0"
  "#10 1! #13\r\n0!\t#15 1! #19"            => "high 3 5 to 10"
  "$dumpvars x! $end #2 0! #3 z! #4 1! #5 X! #6 1! #7 Z! #8" => "low 4 to 9"
  "#0 #5 1! 0! #6"                          => "high 5 to 7"
  "#0 1! 0! #2 1! #2 0! #3 1! x!"           => "low 3 to 4"
  "1!\n#5 0!"                               => "high 5 to 6"
  "1$ b10 %\n#5 1! #6 0!"                   => "high 1 to 2"
  "#0 b1 ! #2 B0\n\n! #4 bx ! #5 b01 !"     => "high 2 5 to 6"
  "#0 1! 0!! b0 #9 b1x0z $end r-1.5e3 # Rnan % #1" => "high to 2"
  "#0 1! $comment\n#9 0! $var\n$end #2 $dumpoff x! $end #3 $dumpon 0! $end" => "high 3 to 4"
  "#0 1!\n#2 0! #1\n#9"                     => "high to 1, line 3 backward"
  "#0 1!\n#2 0! oops"                       => "high to 1, line 3 bad_token"
  "#0 1!\n#2 b10 !"                         => "high to 1, line 3 not_a_bit"
  "#0 1!\n#2 r1 !"                          => "high to 1, line 3 not_a_bit"
  "#0 1!\n#10000000001"                     => "high to 1, line 3 distant"
  "#0 1!\n#2 0! b1\n"                       => "high to 1, line 3 unfinished"
  "#0 1! $comment\n$end #2 0! $comment\n#3" => "high to 1, line 3 unfinished"
}

test "a word has to be a time, a value or a keyword" {
  word = each("1", "2!", "1 !", "b !", "bad %", "r %", "rubbish %", "$var", "$scope")
  expect after_header("#0 1!\n{word}\n#5") == "high to 1, line 3 bad_token"
  expect after_header("#0 1!\n{each("#", "#-1", "#+1", "#1.5", "#1e3")}")
    == "high to 1, line 3 bad_time"
}

test "only another variable may hold a string, or one of VHDL's values" {
  value = each("U", "w", "L", "h", "-", "bUU01 ", "Bh ", "b0- ", "sIDLE ", "S1 ", "s ")
  expect after_header("#0 1!\n#2 {value}% #5 0!") == "high 5 to 6"
  expect after_header("#0 1!\n#2 {value}! #5 0!") == "high to 1, line 3 bad_token"
}

fn whole_text(text: Str) -> Text { outline(Capture.of_vcd(none, 1000), text) }

test "a header has to end, and on a good line" {
  declarations = "$timescale 1 fs $end\n$var wire 1 ! tx $end\n"
  expect whole_text(each("", declarations, "{declarations}$enddefinitions")) == "no header"
  expect whole_text("{declarations}#0 1!") == "header line 3 bad_declaration"
  expect whole_text("{declarations}$enddefinitions $end #0 oops") == "header line 3 bad_token"
  expect whole_text("{declarations}$enddefinitions $end #0 b1") == "header line 3 unfinished"
  expect whole_text("$var wire 1 !\n" + "name\n".repeat(20_000))
    == "header line 13107 bad_declaration"
}

test "a time in femtoseconds may need more than 64 bits" {
  header = "$timescale 1 fs $end $var wire 1 ! tx $end $enddefinitions $end"
  expect whole_text("{header} 1! #9999999999999499999999999 0! #10000000000000000000000000")
    == "high 9999999999999 to 10000000000001"
}
