# realigner
Turns a pointing device's unmarked byte stream into motion and button events. When a byte goes missing or the packet format changes, it lets go of the buttons, finds the packets again and carries on, instead of sending the pointer flying and clicking on things.

## Using it
Add the package to your project with `stet add PATH_TO_THIS_FOLDER local/realigner`.

```stet
import local/realigner { Decoder, Event }

fn handle(event: Event) {
  match event {
    :move(motion) => Console.print("move by {motion.dx},{motion.dy}")
    :press(button) => Console.print("press {button.name}")
    :release(button) => Console.print("release {button.name}")
    :alignment(_) | :format(_) => {}
  }
}

fn main() {
  var decoder = Decoder.new(expected: :mouse)
  for index, byte in [u8(0x08), 3, 1, 0x09, 0, 0, 0x08, 0, 0] {
    decoder.push(byte, at: index * 1ms, event => handle(event))
  }

  // The last packet is held back, so tick at the deadline if no other byte has come.
  if decoder.deadline() is some(deadline) { decoder.tick(deadline, event => handle(event)) }
}
```
This prints `move by 3,1`, `press left` and `release left`.

| Call | What it does |
|-|-|
| `Decoder.new(expected, timing)` | Makes a decoder. Both arguments are optional, and it finds the format by itself. |
| `push(byte, at, listener)` | Takes a byte and the time that it came. It fails only if the clock has gone back. |
| `deadline()`, `tick(now, listener)` | Say when a silence becomes a long pause, and report what was held back once it has. |
| `finish(listener)` | Ends the stream, and releases the buttons. |
| `alignment()`, `format()` | Say whether the decoder is `sure`, `in_doubt` or `lost`, and of what format. Changes in these are events too. |

`Timing` sets the short pause that suggests a new packet (3 ms), and the long one that always ends a packet (20 ms). The short pause has to be longer than the jitter in your timestamps, or the decoder will believe pauses that never happened. If you read bytes in batches, make the two equal, which turns short pauses off.

The module `formats` has the four invented formats, of 3 to 6 bytes with 3 or 4 fixed bits. The module `simulator` has devices that send them, and a hand to move those. The demo shows a lost byte and a change of format, packet by packet: `stet build demo/main.stet -o tmp/demo && tmp/demo`.

## How it works
Each of the 18 formats and alignments has a bit and two bytes of state, which score its fixed bits, its pauses and how plausible its movement is. A packet is held back until the bytes after it show that the alignment was still right. That usually takes one more packet, or a long pause. If there's no verdict within seven more at most, its movement is reported in doubt, and it presses nothing.

The first byte after a long pause is presumed to be a header. Whenever a short pause falls where no packet was expected, the decoder also follows the packets that the pauses suggest, in whichever format, and goes over to them at the third such pause in a row.

A byte took about 20 to 40 ns on a shared server, over ten million bytes of each kind of stream. To time it, run `stet build bench/main.stet -o tmp/bench && tmp/bench`.

## What's proved
- A button is pressed only while the decoder says that it's sure, and every button is released before it says that it's lost. It says so whenever it has no alignment or an untried guess. Whether it's right to be sure is only tested.
- The move events of a clean stream add up exactly to what was sent, whatever the movement. The proof covers whole packets with no short pause inside them, whose format changes only across a long pause.
- No byte from before a long pause is kept for a packet after it.
- Between calls, at most seven packets and 17 more bytes are held back, and a tick after a long pause leaves none.
- No series of calls panics, allocates or loops for ever, apart from what your listener does.
- Every packet that fits a format reads back as it was written.

## What's only tested
- Where a device pauses between its packets and not inside them, one lost byte causes no false movement, no click and no false format event, wherever in a stroke it falls. Nor does joining a stroke partway through a packet. That goes for any movement and format, on a new decoder or a used one, apart from the lone packets and very short strokes below.
- Such a loss typically costs three packets. It costs at most eight at the start of a stroke, or anywhere in a simulated hand's. Later in a stroke that's wild enough to keep the decoder in doubt, it can cost up to 13.
- One lost byte causes no click in a simulated hand's stream, at any position and any of four paces.
- One or two short pauses inside packets cost no movement, apart from the very short strokes below.
- A change of format is noticed, with or without a pause, and even if a byte is lost too.
- With pauses between packets, every click of a simulated hand is reported.
- Ordinary movement is one packet late, and ticks change only when events come.
- The scores agree with a plain version. The work for a byte is bounded by the sizes of the decoder's arrays, which isn't stated as a claim.

## What it can't tell
Some damaged streams are, byte for byte, clean streams of some other movement.
- Without pauses between packets, a steady movement can look like a header. The decoder stays in doubt while that lasts, and a click that's over by then is missed. That was 8% of a simulated mouse's clicks. If a byte is lost just then, the pointer moves the wrong way until the speed changes, but nothing is clicked.
- Where nothing in the timing tells the packets apart, a stroke that's missing its start can be a clean stream of another format, and is reported as one. The pointer can then go up to 32,768 along each axis for every six bytes, or scroll, for as long as the bytes fit that format, so the total has no limit. For example, 40 mouse packets of -10,-1 that lose their first byte come out as twelve moves of 2303,-10, which is over 27,000 to the right. It can click too, mostly when the stroke is short or the decoder last knew that other format.
- A lone packet that has lost its header can look like one of a shorter format, and then its movement is misread. So can the first packet of a format that changes with no long pause.
- A stroke of two or three packets that's missing its start can be, even in its timing, a whole one of another format with a pause or two inside its packets. If that other format is the one that the decoder knows, it's reported as whole, which moves the pointer wrongly for up to five packets but clicks nothing. Otherwise it's dropped, even if it was whole.
- Several bytes lost close together can cause a false click. With 1% of all bytes lost, a simulated mouse had fewer than one for every thousand losses if it paused between packets, and three if it didn't.
- There's no checksum, so a flipped bit that isn't a fixed one goes unnoticed.
