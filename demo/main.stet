// A mouse loses a byte in the middle of a drag, and then turns into a touchpad. Each line shows the
// bytes of one packet as they arrive, and the events that they bring out.
import formats { Buttons, Motion, Packet }
import realigner { Decoder, Event }
import simulator { Device }

fn describe(event: Event) -> Text {
  match event {
    :move(motion) => "move {motion.dx},{motion.dy}"
    :press(button) => "PRESS {button.name}"
    :release(button) => "RELEASE {button.name}"
    :alignment(alignment) => "({alignment.name})"
    :format(format) => "({format})"
  }
}

fn print_row(bytes: Str, events: [Text], remark: Str = "") {
  Console.print("{remark.pad_end(18)}{bytes.pad_end(17)}{events.join("  ")}".trim_end())
}

fn main() {
  var device = Device { format: :mouse }, decoder = Decoder.new(:mouse)
  for step in 1..=18 {
    if step == 13 { device.format = :touchpad }
    is_pressed = 3 <= step <= 10 or step == 17
    buttons = if is_pressed { Buttons.of([:left]) } else { Buttons {} }
    device.stream.clear()
    device.send(Packet { motion: Motion { dx: i16(step), dy: -1 }, buttons })

    var bytes = "", events = List<Text>()
    for offset, sample in device.stream {
      if step == 5 and offset == 2 {
        bytes.add("-- ")
        continue
      }

      bytes.add("{sample.byte.hex(2)} ")
      decoder.push(sample.byte, sample.at, event => events.push(describe(event)))
    }

    remark = match step {
      5 => "a byte is lost"
      13 => "a new format"
      else => ""
    }

    print_row(bytes, events, remark)
  }

  // The last packet is held back until a long pause vouches for it.
  var events = List<Text>()
  decoder.tick(device.now + 1s, event => events.push(describe(event)))
  print_row("", events, "a long pause")
}
