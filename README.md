# realigner
This package turns the bytes from a mouse or a touchpad into motion and button events. Such a device sends its packets one after another, with nothing to mark where each begins. So when one byte goes missing, a simple driver misreads all that follows, and can send the pointer flying and click on things. This decoder instead lets go of the buttons, finds the packets again and carries on. It does the same when the device changes its packet format.

## Decoding a stream
Add the package to your project with `stet add PATH_TO_THIS_FOLDER local/realigner`. Then make a `Decoder`, and push each byte to it with the time that the byte came. It calls your listener with each event that's ready.

```stet
import local/realigner { Decoder, Event }

fn handle(event: Event) {
  match event {
    :move(motion) => Console.print("move by {motion.dx},{motion.dy}")
    :press(button) => Console.print("press {button.name}")
    :release(button) => Console.print("release {button.name}")
    :alignment(_) | :format(_) => {}
  }
}

fn main() {
  var decoder = Decoder.new(expected: :mouse)
  for index, byte in [u8(0x08), 3, 1, 0x09, 0, 0, 0x08, 0, 0] {
    decoder.push(byte, at: index * 1ms, event => handle(event))
  }

  // The last packet is held back, so tick at the deadline if no other byte has come.
  if decoder.deadline() is some(deadline) { decoder.tick(deadline, event => handle(event)) }
}
```
This prints:
```text
move by 3,1
press left
release left
```

| Call | What it does |
|-|-|
| `Decoder.new(expected, timing, formats)` | It makes a decoder. All three arguments are optional, and the decoder finds the format by itself. It fails only for a bad list, or an expected format that isn't listed. |
| `push(byte, at, listener)` | It takes a byte and the time that it came. It fails only if the clock has gone back. To accept the new clock, call `finish`. |
| `deadline()`, `tick(now, listener)` | The first says when to call the second, unless another byte comes. That tick reports what was held back. |
| `finish(listener)` | It ends the stream, and releases the buttons. |
| `alignment()`, `format()` | They say whether the decoder is `sure` of where the packets begin, `in_doubt` or `lost`, and of what format. Changes in these are events too. |
| `set_buttons_swapped(is_swapped)`, `buttons_swapped()` | They turn the swap of left and right on or off, and say whether it's on. |

The decoder goes by the gaps between bytes, and `Timing` sets two lengths for those. A *short pause* (3 ms) suggests that a packet begins, and a *long pause* (20 ms) always ends one. Make the short pause longer than the gaps that your timestamps show inside a packet, with their jitter and the clock's step, and no longer than those between packets.

The module `formats` has four invented formats built in: a mouse, a wheel mouse, a touchpad and a fine touchpad. Their packets have 3 to 6 bytes, and 3 or 4 *fixed bits*, which are the same in every packet. The module `simulator` has devices that send those or described ones, and a hand to move those. The demo shows a lost byte and a change of format, packet by packet. To see it, run `stet build demo/main.stet -o tmp/demo && tmp/demo`.

## Listing and describing formats
With no list, a decoder reads the four built-in formats. Pass `formats` to list the one to four that your device can send, built-in or described, in any order. It then reads no other, so a lost byte can't turn a mouse into a touchpad. Any other format causes no doubt, and its packets are noise. If the device goes over to one, the decoder loses its place, and works again when a listed one returns. If you list just one, it's the expected one. This is a PS/2 mouse:

```stet
import local/realigner { Decoder }
import local/realigner/formats { Bit, Description, Format, bits_of }

fn main() {
  // 00YX1MRL  XXXXXXXX  YYYYYYYY
  ps2 = Format.describe(Description {
    name: "ps2",
    size: 3,
    zeros: bits_of(byte: 0, from: 7, to: 6),
    ones: [Bit { byte: 0, bit: 3 }],
    left: Bit { byte: 0, bit: 0 },
    right: Bit { byte: 0, bit: 1 },
    middle: Bit { byte: 0, bit: 2 },
    dx: bits_of(byte: 0, from: 4, to: 4) + bits_of(byte: 1, from: 7, to: 0),
    dy: bits_of(byte: 0, from: 5, to: 5) + bits_of(byte: 2, from: 7, to: 0),
  })

  var decoder = Decoder.new(formats: [ps2])
  for index, byte in [u8(0x18), 0xff, 0, 0x29, 0xc8, 0xfd, 0x08, 0, 0] {
    decoder.push(byte, at: index * 1ms, event => Console.print("{event}"))
  }

  decoder.finish(event => Console.print("{event}"))
}
```
This prints:
```text
alignment(sure)
move(Motion { dx: -1, dy: 0, scroll: 0 })
move(Motion { dx: 200, dy: -3, scroll: 0 })
press(left)
release(left)
alignment(lost)
```
Bytes are counted from 0, and so are a byte's bits, from the lowest. A number's bits are given highest first, in any bytes, and it's in two's complement. Bits that you leave out are ignored, and a simulated device sends them as 0.

| In a `Description` | Limits |
|-|-|
| `name`, `size` | The name isn't empty, and the size is 3 to 6 bytes. |
| `zeros`, `ones` | The fixed bits. There are at least three, with at least one in the first byte. |
| `left`, `right`, `middle`, `back`, `forward` | A bit for each button that the device has, which is 1 while it's down. |
| `dx`, `dy`, `scroll` | 2 to 16 bits each for dx and dy, and none or 2 to 8 for scroll. |

`Format.describe` fails with a `BadDescription` if one of those is broken, or a bit is used twice or is outside the packet. `Decoder.new` fails with a `BadList` if the list is empty or longer than four, has two formats with one name or two that could begin with the same byte, or lacks the expected one. Both say what's wrong. So the PS/2 mouse can't be listed with the built-in mouse, since both can begin with `08`.

## Swapping the buttons
For a left hand, turn the swap on. The device's left button is then reported as right, and its right as left, in every format. The other buttons stay as they are. If one packet presses or releases both left and right, left is still reported first.

```stet
import local/realigner { Decoder }

fn main() {
  var decoder = Decoder.new(expected: :mouse)
  decoder.set_buttons_swapped(true)

  // The device clicks its left button.
  for index, byte in [u8(0x08), 3, 1, 0x09, 0, 0, 0x08, 0, 0] {
    decoder.push(byte, at: index * 1ms, event => Console.print("{event}"))
  }

  decoder.finish(event => Console.print("{event}"))
}
```
This prints:
```text
alignment(in_doubt)
alignment(sure)
move(Motion { dx: 3, dy: 1, scroll: 0 })
press(right)
release(right)
alignment(lost)
```
The swap is off in a new decoder, and lasts until you change it, even through `finish`. You can change it at any time, which makes no event of its own. It counts for every press that's reported afterwards, even one whose packet was being held back.

A button that's already down is released under the name that it was pressed by, so a drag carries on and nothing sticks. If the other button is pressed meanwhile, it needs that same name. The held one is then released first, and has to come up before it's pressed again.

## The words used below
- A *header* is a packet's first byte.
- A *reading* is one way to take the bytes: a listed format, and an *alignment*, which is where its packets begin.
- A *stroke* is the packets of one movement of the hand, from one rest to the next.
- A *burst* is the bytes between two long pauses. A stroke usually comes as one burst.
- A *lone packet* is a burst of just one packet, such as a click with no movement. All of a device's packets are lone if it leaves a long pause between them, and a lost byte can stretch a gap into one.
- A *hiccup* is a short pause inside a packet, as when the host is busy for a moment.
- A stream is *with pauses* if it has a short pause between its packets and none inside them. It's *without pauses* if none of a burst's gaps is that long.
- A *slow line* is one so slow that every byte follows a short pause. Those pauses say nothing about where the packets begin.
- A stream is *clean* if nothing is lost from it, it changes format only across a long pause, and it has few hiccups. "What's proved" gives the exact conditions.
- The *known format* is the one that was last confirmed, or else the expected one. It can also be that of an unconfirmed burst that was just reported, such as a lone packet, since otherwise a device whose packets are all lone could never be confirmed.

## How it works
The decoder scores every reading, of which there are 18 with no list, on its fixed bits, its pauses and how plausible its movement is. Each takes two bits and three bytes of state. A packet is held back until the bytes after it show that the alignment was still right. That usually takes one more packet, or a long pause. If there's no verdict within seven more at most, its movement is reported in doubt, and it presses nothing.

The first byte of a burst is presumed to be a header. Whenever a short pause falls where no packet was expected, the decoder also follows the packets that the pauses suggest, in whichever format, and goes over to them at the third such pause in a row. NOTES.md has the finer rules.

With no list, a byte took about 20 to 30 ns on a shared server, over ten million bytes of each kind of stream. It took about 35 ns with the mouse listed alone, 170 ns with the widest format that can be described, and 500 ns with four of those. To time it, run `stet build bench/main.stet -o tmp/bench && tmp/bench`.

## What's proved
These hold with no list and with any list that's accepted, whatever descriptions are in it. They leave three gaps:
- It isn't proved that the decoder is right when it says that it's sure, that it ever becomes sure, or that it passes on each packet's own buttons. So recovery from a lost byte or a change of format is only tested, and so is whether clicks are false or missed. "Limits" below gives cases that go wrong.
- The proofs follow the decoder's own record of what it has reported. That your listener gets just those events is only tested.
- They leave out what your listener does, such as its time and its panics.

**Buttons**
- A button is pressed only while the decoder says that it's sure.
- The decoder says that it's lost whenever it has no alignment, or only an untried guess. It releases every button first, and the pointer doesn't move while it's lost.
- Once a packet is reported while the decoder is sure, the buttons that are down are just that packet's, even if their presses were withheld before. But a button that was let go for you has to be seen up before it's pressed again. That happens at a loss, a change of format or `finish`, or when a change of the swap lets another press take its name.
- No button is pressed while it's down, or released while it's up, however the swap changes.
- A press is named by the swap as it is when the press is reported, and the button keeps that name until it's released. Only left and right are ever renamed.
- The swap is off in a new decoder, and only `set_buttons_swapped` changes it. Setting it to what it already is changes nothing.

**Movement**
- No packet joins bytes from before and after a long pause.
- If a new decoder is sent a clean stream and then finished, its move events add up exactly to what was sent, whatever the movement, and even with ticks and changes of the swap between packets. For this proof, a stream is clean if all of these hold:
  - It's made of whole packets in listed formats, with no long pause inside one, and changes format only across a long pause.
  - No 24 bytes of a burst have three hiccups. So a slow line is only tested.
  - No burst could pass for a very short stroke that's missing its start. That's a burst of under 18 bytes, with no pause between its packets but a hiccup in its first six bytes, whose format isn't the last burst's (or at first, the expected one).

**Delay and work**
- Between calls, at most seven packets and 17 more bytes are held back, and a tick after a long pause leaves none. Unless the stream is clean, they may be dropped instead of reported, so this doesn't limit how long the pointer can stop.
- `deadline` gives the first time at which a tick counts as a long pause, unless that's beyond a Duration's 36,000 years. It gives none only if nothing is held back.
- Whatever came before it, a call scores at most one byte, compares the scores at most four times, reads at most 12 packets and reports at most 16. The time that each of those jobs takes is only measured.
- No series of calls to a decoder panics, allocates or loops for ever. But making a `Timing` panics unless `0s < short_pause <= long_pause`.

**Formats**
- No packet is ever read in a format that isn't listed, and no such format is announced or given by `format()`.
- `Decoder.new` accepts just the lists and expected formats that it should, and a list of one expects that one.
- `Format.describe` never panics, and no format that it returns uses a bit twice or one outside the packet. That it refuses just what it should, and the words of each refusal, are only tested.
- Every packet that fits a format, built-in or described, is written with its fixed bits and reads back as it was written. That the layouts are the documented or described ones, and which packets fit, are only tested.

## What's only tested
These are tested with no list, and with drawn lists of built-in and described formats:
- With pauses, one lost byte causes no false movement, no click and no false format event, wherever in a stroke it falls. Nor does joining a stroke partway through a packet. That goes for any movement and format, on a new decoder or a used one, apart from the lone packets, very short strokes and packets around a change of format below.
- Such a loss costs at most eight packets at the start of a stroke. Later in a stroke that's wild enough to keep the decoder in doubt, it can cost up to 13.
- With buttons held through the rests around it, such a loss presses none of them twice and leaves none stuck. The next stroke's movement is exact, and clicks work again once the buttons have been seen up.
- At any steady pace, with or without pauses, one lost byte causes no click and no false format event, unless the decoder knows a format other than the device's, or the stream is cut off partway through a packet. Nor does a change of format with nothing lost.
- At those paces, a byte that's lost more than three packets before a change of format causes no click, unless the new format's bytes go on fitting a wrong reading.
- On a clean stream in one format, at any of those paces, a drag outlasts a rest, and a withheld press comes with the first packet that's sure, if the button is still down.
- A clean stream's packets come out one by one and in order, where the proof has only their sum. They do so on a slow line too.
- With pauses, every click of a simulated hand is reported, and its change of format is noticed.
- With pauses and nothing lost, every move, click and format event is real, however briefly the device changes to another listed format.
- Up to its first press, a clean stream gives the same events on a slow line as without pauses.
- The scores agree with a plain version.
- Whenever the swap is changed, each call gives the same move, alignment and format events as without it, and the same presses under their new names.

These are tested with drawn lists:
- The order of a list changes no event.
- At any speed and any steady pace, a described mouse moves and clicks within 16 packets of the start, a lost byte or a change of format, unless nine bytes in a row also fit another reading.
- Whatever came in other formats, a listed one's movement is exact again after a rest.
- With pauses, a described format's ignored bits change none of a simulated hand's moves and clicks.
- Without pauses, a lost byte costs a slow, steady movement at most eight packets, unless 12 bytes of it also fit another reading.

These are tested only with no list:
- With pauses, a lost byte typically costs three packets, and at most eight anywhere in a simulated hand's stroke. Without pauses, it costs a gentle movement at most three.
- With pauses, a simulated hand's change of format is noticed even if a byte is lost too. Without them, a gentle movement's is.
- A coarse clock costs a simulated hand no movement, if its steps are shorter than the pause between packets.
- Ordinary movement is one packet late, and ticks change only when events come.
- The rates of missed and false clicks below are those of three million packets from a simulated hand.
- If a packet presses or releases both left and right, left comes first with the swap on too.
- The first burst of noise on a slow line clicks as often as it does without pauses.
- With the swap off, the events of 500 rough streams match a recorded hash.

## Limits
Some damaged streams are, byte for byte, clean streams of some other movement, so the decoder can't tell them apart. The examples and rates here are with no list, unless they say otherwise.

Two things help most. Give the decoder timestamps that show the pauses between packets, and list only the formats that your device can send. A list of one ends each doubt between formats, though not those between alignments.

### With any device
- After a loss or a `finish`, a button that was down has to be seen up. If the very next packet presses it, that click is missed, however much later it comes. Clicking again works.
- Even with pauses, a lost byte can misread a short stroke if the stroke is also cut off or has a hiccup. After a rest, a mouse's `08 09 00` without its header, and then just `08`, moves by 0,8 and clicks left. Two of `08 bd 2d`, without the first header and with a hiccup before the first `2d`, move by 45,8 and scroll by -67. Listing only the mouse prevents the second, but not the first.
- Several bytes lost close together can cause a false click. With 1% of all bytes lost, a simulated mouse had fewer than one for every thousand losses with pauses, and just over two without.

### If your host times the bytes coarsely or late
It's best to time each byte as it arrives, and not when your program gets to it.
- If the clock's step or its jitter reaches the short pause, the decoder believes pauses that never happened, and can move and click falsely though no byte is lost. That doesn't happen on a slow line. Make the two pauses equal, which turns short pauses off.
- If you read bytes in batches, make the two pauses equal too, and make both longer than the time between batches. With a batch every 33 ms, 200 packets all come through if both are 100 ms, but only 122 do if both are 20 ms.
- If the host stalls inside a packet for a long pause or more, that's a loss, though every byte comes. The bytes that were waiting then come without pauses, so they can be misread, and move or click. One stall of 200 ms turned a mouse's steady -10,-1 into eight moves of 2303,-10. With only the mouse listed, it just cost two packets. A long pause that's longer than any stall prevents the loss.

### If the stream is without pauses, or on a slow line
Here a steady movement can look like a header, and the decoder stays in doubt while that lasts. A change of speed or a rest ends the doubt, so be sure to tick at the deadline. If your device leaves any longer gap between its packets than inside them, set the short pause to tell the two apart.
- A click that's over before the doubt ends is missed. That was just under 9% of a simulated mouse's clicks.
- The pointer moves on while a press is withheld, so the press can land far from where it was made. If left goes down during a steady 10,0 that lasts for 100 packets more, it's pressed 950 too far to the right.
- If a byte is lost during such a movement, or the format changes, the pointer stops or moves the wrong way until the doubt ends. It stops because the decoder waits until just one reading fits, and doesn't prefer the known format. In 5,000 losses from a simulated mouse, that typically lasted two packets, but one in ten lasted 25 or more, and the longest about 200. In the owner's simulated desk work, a PS/2 mouse moved falsely after about 4% of lost bytes, by up to about 7,300 counts.
- Such a loss can leave a drag stuck while the movement stays steady. If a mouse loses a header as it drags by 9,0, left stays down after the hand lets go, and the pointer moves along the wrong axis.
- Such a loss clicks in just two cases. One is that the format changes during the doubt, and the new format's bytes go on fitting the misread packets for one more packet. A mouse's steady 9,0 that has lost a header clicks left if a touchpad's 9,0 follows it, however much later. The other is that the stream is cut off just where a misread packet ends. That steady 9,0 clicks left if one more header comes before a `finish` or a long pause.
- A stroke that's missing its start can be a clean stream of another format, and is reported as one. The pointer can then go up to 32,768 along each axis for every six bytes, or scroll, for as long as the bytes fit that format, so the total has no limit. For example, 40 mouse packets of -10,-1 that lose their first byte come out as twelve moves of 2303,-10, which is over 27,000 to the right. It can click too, if that other format is the known one. Listing only the mouse prevents this.

### On a slow line only
A slow line is judged like a stream without pauses until the device's first press or loss, and more strictly from then until a `finish`. The stricter rule makes bursts of noise click over a hundred times less often.
- After that press or loss, a lone click can be missed if it moves by as little as 1,1. If your line has no noise, make the short pause longer than the gap between bytes, and the stream is then one without pauses.
- Before it, what a lost byte leaves can click just as it does without pauses, if the known format isn't the device's. So can what two lost bytes leave. A touchpad's `88 42 03 00 45` without its header clicks right if the wheel mouse is expected, but not if the touchpad is. So expect the right format, or none.
- The very first burst of noise clicks about as often as it does without pauses. With the mouse expected, the owner got 54 presses from 4,000 short bursts.

### If several formats are listed, or there's no list
Each of these needs a second format to be listed, even if the device never sends it.
- A lone packet that has lost its header can look like one of a shorter format, and then its movement is misread. For example, a touchpad's pressure of 69 can come out as a wheel mouse's scroll of 69. It can click too, if that shorter format is the known one, which one such misread packet just before it is enough for.
- A *very short stroke*, of two or three packets, that's missing its start can have just the bytes and times of a whole one in another format, with a hiccup or two. The mouse's `88 01, 08 88 01` is also one touchpad packet with a hiccup. If that other format is the known one, the stroke is reported as whole and in doubt, which moves the pointer wrongly for up to five packets but clicks nothing. Otherwise it's dropped, even if it was whole.
- At a change of format with no long pause, a byte that's lost in the last three packets before it, or the first after it, can rarely be misread, and move or click. What's left can be a whole stream of something else. It helps if the device rests before it changes.

### If you describe a format
A described format can only be found by the bits that it has, so describe every fixed bit.
- If its other bytes often pass for headers, as slow movement does where the fixed bits are all 0, only pauses can settle its alignment. Without them the decoder stays in doubt, so the pointer moves but clicks are missed, and after a lost byte the pointer stops until the bytes fit just one reading or the hand rests.
- It's hard to tell from noise while it moves briskly, or if it has few bits in use, such as two for each axis, while its movement keeps changing. At the start, or after a lost byte or a change of format, its presses can then be withheld for about 12 packets. Without pauses, a lost byte or a change can stop the pointer for as long.

### If the line is noisy, or the device sends a format that isn't listed
- There's no checksum, so a flipped bit that isn't a fixed one goes unnoticed. If your line can report damaged bytes, leave those out, since the decoder can recover from a lost one.
- A short burst of noise can pass for a packet, and move or click. Unbroken noise seldom does. Without pauses or on a slow line, 100 MB of random bytes clicked at most five times. That was with no list, and with only the built-in mouse, a PS/2 or a serial one, or a format that has three fixed bits and two bits for each axis.
- A format that isn't listed is such noise. The end of its stroke can pass for a listed format's packets, and click, and without pauses so can any stretch that keeps fitting. If its own packets have a listed format's fixed bits, they're read as that one. A PS/2 mouse that moves left presses the back button, if the built-in mouse is listed in its place. So describe and list every format that your device really sends.
