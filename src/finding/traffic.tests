// Makes up what a device sends, and what can go wrong with it.
import random
import ../bench { shape }
import ../make { Plan }
import ../settings { BitTime, Polarity, Samples }

pub const gps_line = "$GPGGA,186225,4807.138,N,01131.819,E,1,08,0.9,545.4,M,46.9,M,,*47\r\n"

pub const slower_line = "Now running at a lower speed, and all is well.\r\n"

// Random bytes fit little but the true settings. These narrower sets of values fit many others.
const alphabets: List<Text> = [
  "abcdefghijklmnopqrstuvwxyz ",
  "ABCDEFGHIJKLMNOPQRSTUVWXYZ ",
  "0123456789abcdef, \r\n",
  "$GPRMC,0123456789.*NSEW\r\n",
]

pub fn any_text(edit rng: random.Rng, size: Size) -> List<u8> {
  alphabet = alphabets[rng.below(alphabets.size)]
  List.filled_by(size, _ => alphabet[rng.below(alphabet.size)])
}

// Steady text is often a few letters or a line, over and over.
pub fn any_steady_text(edit rng: random.Rng, size: Size) -> List<u8> {
  pattern = any_text(edit rng, [3, 20, size][rng.below(3)])
  List.filled_by(size, i => pattern[i % pattern.size])
}

const log_words =
  "kernel init done loading root ready OK 2.4.1 error mount DRAM: temp=21.5 eth0: 00:00:00 0xff00"

// A line that's repeated. It begins with a run of one character, which is what's likeliest to be
// good at another speed.
pub fn any_log(edit rng: random.Rng, size: Size) -> List<u8> {
  words = log_words.words().list()
  var line = "{"0000= .f".char_list()[rng.below(8)]}".repeat(rng.between(4, 16))
  for _ in 0..rng.between(3, 6) { line.add(" {words[rng.below(words.size)]}") }
  line.add(" quick fox\r\n")
  List.filled_by(size, i => line[i % line.size])
}

// These have one to four bytes to a character. The last one's ASCII all has even parity.
const scripts: List<Text> = [
  "温度传感器初始化完成电压正常网络连接失败",
  "температураидатчикв",
  "こんにちはセンサーの温度です。温度传感器初始化完成\n",
  "😀🚀🎉🔥🌍💡🔋📡",
  "café naïve über 25°C",
  "0356ABDGHKMNPSUVYZcefijloqrtwxé",
]

// Its first character isn't ASCII.
pub fn any_utf8(edit rng: random.Rng, char_count: Size) -> List<u8> {
  script = scripts[rng.below(scripts.size)].char_list()
  var text = "温"
  for _ in 1..char_count { text.push_char(script[rng.below(script.size)]) }
  text.into_bytes()
}

// Draws the settings and the gaps of a device that sends text.
pub fn any_text_plan(edit rng: random.Rng) -> Plan {
  Plan {
    bit_time: BitTime(Samples.units(6000 + rng.below([8000, 60_000][rng.below(2)]))),
    shape: shape(["8N1", "8N1", "8E1", "8O1", "7E1", "7O1"][rng.below(6)]),
    idle: Polarity.all[rng.below(2)],
    gap: [0.0, 0.3, 1.0, 2.5, 6.0, 30.0][rng.below(6)],
    random_gap: [0.0, 0.0, 20.0][rng.below(3)],
    seed: rng.below(1000),
  }
}

// It's a half, two thirds, or two, three or six times the plan's.
pub fn any_other_bit_time(edit rng: random.Rng, plan: Plan) -> BitTime {
  units = plan.bit_time.units * [3, 4, 12, 12, 18, 36][rng.below(6)] / 6
  BitTime(Samples.units(if units < 5000 { 2 * plan.bit_time.units } else { units }))
}

pub fn words_from(first: Size, count: Size) -> List<Size> {
  List.filled_by(count, i => Size(first + i))
}

pub fn with_wrong_sample(take samples: List<u8>, at: Size) -> List<u8> {
  samples[at / 8] ^= u8(1) << (at % 8)
  samples
}
