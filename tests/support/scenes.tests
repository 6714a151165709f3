// Draws awkward strokes, and the decoders that they're sent to.
import formats { Button, Buttons, Format, Packet, built_in }
import random
import realigner { Decoder, Event }
import simulator { Pace, TimedByte }
import ./drawn_lists { any_list }
import ./helpers { after, by_hand, feed, marking_paces, moving, sent }

type History = fresh | expecting(Format) | rested(Format) | finished(Format)

fn History.known_format(self) -> Format? {
  match self {
    :fresh => none
    :expecting(format) | :rested(format) | :finished(format) => format
  }
}

// A decoder that has had this history, all within the first second.
fn History.decoder(self, formats: [Format]) -> Decoder {
  var decoder =
    Decoder.new(if self is :expecting(format) { format } else { none }, formats: formats)
  if self is :rested(format) | :finished(format) {
    _ = feed(edit decoder, sent(List.filled(10, moving(1, 0)), format))
    if self is :rested(_) {
      decoder.tick(1s, _ => {})
    } else {
      decoder.finish(_ => {})
    }
  }

  decoder
}

// With no list, a decoder reads the built-in formats.
pub type Listing = no_list | drawn_list

pub fn Listing.draw(self, edit rng: random.Rng) -> List<Format> {
  if self is :no_list { built_in } else { any_list(edit rng) }
}

// A decoder, and the stroke that's about to be sent to it.
pub data Scene {
  formats: List<Format>,
  decoder: Decoder,
  known: Format?,
  format: Format,
  packets: List<Packet>,
  pace: Pace,
}

// The stroke has at least two packets, since a lone one can be misread.
pub fn any_scene(edit rng: random.Rng, formats: [Format]) -> Scene {
  (format, other) = (one_of(edit rng, formats), one_of(edit rng, formats))
  history = [History.fresh, :expecting(other), :rested(other), :finished(other)][rng.below(4)]
  size = if rng.chance(0.5) { rng.between(2, 5) } else { rng.between(6, 20) }
  Scene {
    formats,
    decoder: history.decoder(formats),
    known: if formats is [only] { only } else { history.known_format() },
    format,
    packets: any_stroke(edit rng, format, size, formats),
    pace: marking_paces[rng.below(marking_paces.size)],
  }
}

pub fn one_of(edit rng: random.Rng, formats: [Format]) -> Format {
  formats[rng.below(formats.size)]
}

// A hand in full swing, or a few awkward packets over and over.
pub fn any_stroke(
  edit rng: random.Rng,
  format: Format,
  size: Size,
  formats: [Format] = built_in,
) -> List<Packet> {
  if rng.chance(0.2) {
    return copy by_hand(rng.below(1 << 30), format, 20 + size)[20..]
  }

  mimicked = one_of(edit rng, formats)
  var cycle = List<Packet>()
  for _ in 0..[1, 1, 2, 3, size][rng.below(5)] {
    cycle.push(awkward_packet(edit rng, format, mimicked))
  }

  List.filled_by(size, i => cycle[i % cycle.size])
}

// Most of its bytes pass for headers of the mimicked format, which keeps a wrong reading alive.
fn awkward_packet(edit rng: random.Rng, format: Format, mimicked: Format) -> Packet {
  var bytes: List<u8> = [format.header_bits() | u8(rng.chance(0.2))]
  for _ in 1..format.size() {
    byte = u8(rng.below(256))
    bytes.push(
      if rng.chance(0.7) {
        mimicked.header_bits() | (byte & ~mimicked.fixed_bits().masks[0])
      } else {
        byte
      }
    )
  }

  format.decode(bytes)
}

pub fn Scene.stream(self) -> List<TimedByte> { after(1s, sent(@packets, @format, @pace)) }

pub fn Scene.decode(self, stream: [TimedByte]) -> List<Event> {
  var decoder = copy @decoder
  var events = feed(edit decoder, stream)
  decoder.finish(event => events.push(event))
  events
}

pub fn has_button(format: Format, button: Button) -> Bool {
  format.can_carry(moving(0, 0, [button]))
}

// Gives the stroke clicks, drags and chords, which carry on from the buttons that are held.
pub fn with_any_buttons(
  edit rng: random.Rng,
  format: Format,
  stroke: [Packet],
  edit held: Buttons,
) -> List<Packet> {
  rate = [0.05, 0.2, 0.5][rng.below(3)]
  var packets = List<Packet>()
  for packet in stroke {
    if rng.chance(rate) {
      button = if rng.chance(0.6) { Button.left } else { Button.all[rng.below(Button.all.size)] }
      if has_button(format, button) {
        held = if held.has(button) { held.minus(button) } else { held.plus(button) }
      }
    }

    packets.push(Packet { ..packet, buttons: held })
  }

  packets
}
