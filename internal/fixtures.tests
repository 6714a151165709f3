// What the tests of the inner modules share.
import ../formats { Format, built_in }
import ./roster { Listed, Roster }

pub const all = Roster.of(built_in)

pub fn listed(format: Format) -> Listed {
  all.find(format) else panic("each built-in format is listed")
}

pub data Sample { byte: u8, follows_pause: Bool }

// Reads bytes in hex, where a comma stands for a short pause.
pub fn samples_of(hex: Str) -> List<Sample> {
  var samples = List<Sample>(), follows_pause = false
  for word in hex.words() {
    if word != "," {
      byte = u8.of(word.parse_digits(16) else fail NotHex {}) else fail NotHex {}
      samples.push(Sample { byte, follows_pause })
    }

    follows_pause = word == ","
  }

  samples
}

pub data NotHex {}
