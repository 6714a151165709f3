# Notes

## Open questions
- **What is a clean stream?** The same bytes can be a damaged stream of gentle movement or a whole
  stream of wild movement, and SPEC.md wants the second reported exactly. So odd movement only ever
  raises doubt. Here a stream is clean if it's made of whole packets, changes format only across a
  long pause, has no long pause inside a packet, and its short pauses don't keep falling inside
  packets instead of between them. That last case looks exactly like a lost byte, and is taken for
  one if another alignment fits the fixed bits and three more of the pauses.
- **Is a button pressed again once the alignment is back?** No. It was released when the alignment
  was lost, and pressing it again would be a click that nobody made. It has to be seen up first.

## Rules that must always hold
1. Nothing is clicked while the decoder isn't sure where the packets begin.
2. When the decoder loses its place, it lets go of every button, so none sticks.
3. If nothing was lost, the pointer moves exactly as far as I moved the mouse.
4. Bytes from before and after a long pause are never put into one packet.
5. After a lost byte or a change of format, the mouse soon works again by itself.
6. The pointer never lags by more than a few packets, and no byte takes more than a fixed amount of
   work.

## Other rules
- A packet's movement is reported before its buttons, and releases come before presses.
- A packet with no movement makes no move event. A touchpad's pressure isn't reported.
- A release is reported even in doubt. A press that was withheld comes once the decoder is sure, if
  the button is still down.
- A change of format releases the buttons, as a loss does.
- The format event comes when a format is confirmed that differs from the last, or from the expected
  one.
- If a device's first packet stands alone and its format wasn't expected, its movement counts, but
  its press may be withheld, since it could be the end of a longer packet.
- Packets that are held back when the alignment is lost are dropped, unless a new format turns out to
  begin exactly where they ended. So are those of a search that a long pause cuts short.
- A gap of exactly the short or the long pause counts as that pause.
- A byte that's timed before the previous one is refused and changes nothing. Equal times are fine.
