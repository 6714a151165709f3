# Notes

## Open questions
- **What is a clean stream?** The same bytes can be a damaged stream of gentle movement or a whole
  stream of wild movement, and SPEC.md wants the second reported exactly. So odd movement only ever
  raises doubt. Here a stream is clean if it's made of whole packets, changes format only across a
  long pause, has no long pause inside a packet, and its short pauses don't keep falling inside
  packets instead of between them.
- **Is a button pressed again once the alignment is back?** No. It was released when the alignment
  was lost, and pressing it again would be a click that nobody made. It has to be seen up first.

## Rules that must always hold
1. Nothing is clicked while the decoder isn't sure where the packets begin.
2. When the decoder loses its place, it lets go of every button, so none sticks.
3. If nothing was lost, the pointer moves exactly as far as I moved the mouse.
4. Bytes from before and after a long pause are never put into one packet.
5. After a lost byte or a change of format, the mouse soon works again by itself.
6. The pointer never lags by more than a few packets, and no byte takes more than a fixed amount of
   work.
