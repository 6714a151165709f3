// Whether some wrong reading of a stream has the right fixed bits, so that no decoder could tell.
import formats { Format }
import simulator { TimedByte }

// Whether the bytes have the format's fixed bits, if the first of them is at this offset in a
// packet.
fn fits(stream: [TimedByte], format: Format, offset: Int) -> Bool {
  every index, sample in stream {
    format.allows((offset + index).floor_mod(format.size()), sample.byte)
  }
}

// Whether a wrong reading fits any `span` bytes in a row of this format's packets.
pub fn is_ambiguous(stream: [TimedByte], format: Format, listed: [Format], span: Size) -> Bool {
  listed.any(other => {
    any shift in Int(other == format)..other.size() {
      any first in 0..=stream.size - span {
        fits(stream[first..first + span], other, first + shift)
      }
    }
  })
}

// Whether a reading fits the bytes from `from` through the packet that has the byte at `change`,
// and one more packet or the stream's end. The old format's own reading never does.
pub fn goes_on_fitting(stream: [TimedByte], from: Size, change: Size, listed: [Format]) -> Bool {
  listed.any(format => {
    any start in change - format.size() + 1..=change {
      fits(stream[from..min(start + 2 * format.size(), stream.size)], format, from - start)
    }
  })
}
