import ./choice { NoChoice }

// Returns the chosen code and the time scale's power of ten, or what's wrong.
fn definitions(channel: Str?, text: Str) -> Text {
  var header = Header(channel.map(name => copy name.bytes))
  for word in text.words() {
    found = header.read_word(word) catch failure {
      return match failure {
        Fault(fault) => fault.name
        NoChoice(e) => e.message()
      }
    }

    if found is some(all) { return "{all.code.utf8_lossy()} {all.places}" }
  }

  "unfinished"
}

fn before_one_wire(text: Str) -> Text {
  definitions(none, "{text} $var wire 1 ! tx $end $enddefinitions $end")
}

test before_one_wire {
  "$timescale 1 fs $end"                     => "! 0"
  "$timescale 100ns $end"                    => "! 8"
  "$timescale 10 s $end"                     => "! 16"
  "$comment $var wire 1 # rx $end $attrbegin misc $end $timescale 1ms $end" => "! 12"
  "$timescale 1us $end $var reg 8 # data [7:0] $end $var real 1 % volts $end" => "! 9"
  "$timescale 1us $end $var wire 1 ! same_wire $end" => "! 9"
  ""                                         => "no_timescale"
  "$timescale $end"                          => "bad_timescale"
  "$timescale 3 ns $end"                     => "bad_timescale"
  "$timescale 1 hour $end"                   => "bad_timescale"
  "$timescale 1ns $end $timescale 1us $end"  => "bad_declaration"
  "$timescale 1ns"                           => "bad_declaration"
  "$timescale 1ns $end #0"                   => "bad_declaration"
  "$timescale 1ns $end $end"                 => "bad_declaration"
  "$timescale 1ns $end $dumpvars 1! $end"    => "bad_declaration"
  "$timescale 1ns $end $upscope $end"        => "bad_declaration"
  "$timescale 1ns $end $var wire 1 # $end"   => "bad_declaration"
  "$timescale 1ns $end $var wire one # rx $end" => "bad_declaration"
  "$timescale 1ns $end $enddefinitions $end" => "the capture has no channels"
}

const design = """
  $timescale 1 fs $end
  $scope module top $end
    $var wire 1 ! tx $end
    $var wire 1 % clock $end
    $scope module uart $end
      $var wire 1 # tx $end
      $var wire 1 % clock $end
      $var reg 8 $ data [7:0] $end
    $upscope $end
    $var wire 1 & pins [3] $end
  $upscope $end
  $var wire 1 * Channel 0 $end
  $enddefinitions $end
  """

fn picked(channel: Str?) -> Text { definitions(channel, design).cut('.').0 }

test picked {
  "top.tx"      => "! 0"
  "top.uart.tx" => "# 0"
  "clock"       => "% 0"
  "top.pins[3]" => "& 0"
  "pins [3]"    => "& 0"
  "pins"        => "& 0"
  "Channel 0"   => "* 0"
  "tx"          => "--channel has to pick just one"
  none          => "--channel has to pick just one"
  "uart.tx"     => "there's no such channel"
  "data"        => "there's no such channel"
}

test "the channels are listed by their full names" {
  expect definitions(none, design)
    .ends_with(`"top.tx", "top.clock", "top.uart.tx", "top.uart.clock", "top.pins[3]", "Channel 0"`)
}

test "a channel can be picked in scopes of any depth, or after them" {
  text = "$timescale 1fs $end"
    + " $scope module a $end".repeat(2000)
    + " $var wire 1 ! deep $end"
    + " $upscope $end".repeat(1999)
    + " $var wire 1 # shallow $end $enddefinitions $end"
  expect definitions("deep", text) == "! 0"
  expect definitions("a.".repeat(2000) + "deep", text) == "! 0"
  expect definitions("a.shallow", text) == "# 0"

  // No shorter path picks it, not even the part that's kept.
  expect definitions("a.".repeat(each(499..503)) + "deep", text).starts_with("there's no such")
}
