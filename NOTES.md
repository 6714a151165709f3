# Notes

## Open questions
- **Is a very short stroke damaged or clean, when it could be either?** A stroke of two or three
  packets that's missing its start can have exactly the bytes and times of a clean burst in another
  format, with one or two pauses inside its packets. The mouse's `88 01, 08 88 01` is also one
  touchpad packet with a hiccup. Rules 3 and 7 can't both hold there. For now the burst is clean if
  it's in the format that the decoder knows, and is reported in doubt. Otherwise it's dropped. So
  both rules hold whenever the device uses the format that the decoder knows, which is the one that
  was last confirmed, or else the expected one.
- **Without pauses between packets, should the pointer stop or guess after a lost byte?** A steady
  movement can fit two alignments or formats for as long as it lasts, as a mouse's -10,1 does. Rule
  5 doesn't hold there. For now a search reports nothing until just one fits. Preferring the known
  format would end some of those stops, but could fling the pointer after a real change of format.
- **Should a lone packet in a new, shorter format be believed?** It may be a packet of the known
  format that has lost its header, which on a device that leaves 20 ms between packets can be any of
  them. For now its movement is reported, for rule 3, so a touchpad can scroll by its pressure.
  Dropping it would cost the first packet after a real change of format.
- **Should a long rest end the wait for a button to be seen up?** If a release loses a byte and the
  mouse then lies still, the next click is missed, even an hour later. For now it is, since it could
  be a drag going on, and pressing again would click something.

## Rules that must always hold
1. Nothing is clicked while the decoder isn't sure where the packets begin.
2. When the decoder loses its place, it lets go of every button, so none sticks.
3. If nothing was lost, the pointer moves exactly as far as I moved the mouse.
4. Bytes from before and after a long pause are never put into one packet.
5. After a lost byte or a change of format, the mouse soon works again by itself.
6. The pointer never lags by more than a few packets, and no byte takes more than a fixed amount of
   work.
7. With pauses between packets, one lost byte in a stroke never moves the pointer in a way that I
   didn't, wherever in the stroke it falls. A lone packet is the exception.

## Other rules
- A stream is clean if it's made of whole packets, changes format only across a long pause, has no
  long pause inside a packet, and its short pauses don't keep falling inside packets instead of
  between them. Odd movement only ever raises doubt.
- Pauses that keep falling inside packets are taken for a lost byte, whichever format they suit
  instead. That's when another alignment fits the fixed bits and three more of the pauses, or when
  three pauses in a row, with no others among them, each begin a packet of any one format.
- After three such pauses in a row, the packets that they suggest are followed, however odd their
  movement. Until they're confirmed, it's reported in doubt.
- With pauses between packets, a stroke that's missing the start of its first packet loses at most
  eight packets.
- A button that a loss released has to be seen up before it's pressed again. So does one that was
  released in doubt just before the loss. Being seen up in doubt counts only if the decoder then gets
  sure with no loss in between.
- A packet's movement is reported before its buttons, and releases come before presses.
- A packet with no movement makes no move event. A touchpad's pressure isn't reported.
- A release is reported even in doubt. A press that was withheld comes once the decoder is sure, if
  the button is still down. That includes a button that came up and went down again in doubt.
- The pointer doesn't move while the decoder says that it's lost.
- A change of format releases the buttons as a loss does, and so does `finish`. They too have to be
  seen up before they're pressed again.
- The format event comes when a format is confirmed that differs from the last, or from the expected
  one.
- If a device's first packet stands alone and its format wasn't expected, its movement counts, but
  its press may be withheld, since it could be the end of a longer packet. If it was expected, the
  press is withheld only if the packet moves fast, as noise would.
- Packets that are held back when the alignment is lost are dropped, unless a new format turns out to
  begin exactly where they ended, and they couldn't be the end of its first packet. So are those of a
  search that a long pause cuts short.
- A gap of exactly the short or the long pause counts as that pause.
- A byte that's timed before the previous one is refused and changes nothing. Equal times are fine.
  The clock may start over after `finish`, or once a tick has seen a long pause.
