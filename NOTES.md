# Notes

## Rules that must always hold
These hold with no list of formats and with every list that's accepted, however the swap is set or
changed.
1. Nothing is clicked while the decoder isn't sure where the packets begin.
2. When the decoder loses its place, it lets go of every button, so none sticks.
3. If nothing was lost, the pointer moves exactly as far as I moved the mouse. The exception is a
   very short stroke in a format that the decoder doesn't know.
4. Bytes from before and after a long pause are never put into one packet.
5. After a lost byte or a change of format, the mouse soon works again by itself. The exceptions are
   the pointer that stops without pauses, and the button that has to be seen up.
6. The pointer never lags by more than a few packets, and no byte takes more than a fixed amount of
   work, which is counted in jobs.
7. With pauses between packets, one lost byte in a stroke never moves the pointer in a way that I
   didn't, wherever in the stroke it falls. The exceptions are a lone packet, a very short stroke
   that passes for one in the format that the decoder knows, and a byte that's lost in the last three
   packets before a change of format with no long pause, or in the first after it.
8. Nothing is ever read or announced as a format that I didn't list. With no list, the four built-in
   formats are the listed ones.
9. The swap never changes a move, alignment or format event, or when it comes.
10. Where only one reading fits the fixed bits, a described mouse moves and clicks again within 16
    packets of the start, a lost byte or a change of format, however briskly it moves.
11. With pauses between packets and nothing lost, every move is one that I made, however briefly the
    device changes to another listed format. The packets around such a change may be dropped.

## Other rules
- **The very short stroke.** A stroke of two or three packets that's missing its start can have
  exactly the bytes and times of a clean burst in another listed format, with one or two pauses inside
  its packets. The mouse's `88 01, 08 88 01` is also one touchpad packet with a hiccup. Such a burst
  is clean if it's in the format that the decoder knows, and is reported in doubt. Otherwise it's
  dropped.
- **The known format** is the one that was last confirmed, or else the expected one. It can also be
  that of an unconfirmed burst that was just reported, such as a lone packet. Otherwise a device whose
  packets are all lone could never be confirmed.
- **The pointer that stops without pauses.** A steady movement can fit two alignments or listed
  formats for as long as it lasts, as a mouse's -10,1 does. A search reports nothing until just one
  fits, and doesn't prefer the known format.
- **The lone packet.** The movement of a lone packet in a new, shorter format is reported, though it
  may be a packet of the known format that has lost its header. So a touchpad can scroll by its
  pressure, if the wheel mouse is listed too.
- **The packets around a change of format.** If the change has no long pause, a byte that's lost in the
  last three packets before it, or the first after it, may be misread, and move or click. What's left
  can be a whole stream of something else.
- **The loss that's still in doubt.** Without pauses, it can click if the stream is cut off partway
  through a packet, or if a new format's bytes go on fitting the misread packets.
- **The button that has to be seen up.** A button that a loss released has to be seen up before it's
  pressed again, however long the mouse rests. So does one that was released in doubt just before the
  loss. Being seen up in doubt counts only if the decoder then gets sure with no loss in between.
- While the swap is on, the device's left button is pressed as right and its right as left, in every
  format. What counts is the swap when the press is reported, and not when its packet came. It's off
  in a new decoder, and only I change it.
- A button is released under the name that it was pressed by, so a drag outlasts a change of the
  swap, which makes no event of its own. But if the other button is then pressed under that name, the
  held one is released first, and has to be seen up before it's pressed again.
- A button that has to be seen up is the device's own, whatever the swap then calls it.
- If a packet presses or releases both left and right, left is reported first, swapped or not.
- A list has one to four formats, with different names, no two of which could begin with the same
  byte. Its order changes no event. The expected format has to be in it, and a list of one expects
  that one.
- A format that isn't listed causes no doubt, and its packets are noise. If the device goes over to
  one, that's a loss, and the decoder works again when a listed one returns.
- A description has a name that isn't empty, 3 to 6 bytes, at least three fixed bits with one in the
  first byte, 2 to 16 bits each for dx and dy, and none or 2 to 8 for scroll. No bit is used twice or
  lies outside the packet. All other bits are ignored, and a simulated device sends them as 0.
- A described format has the same rules for doubt as a built-in one. Its movement counts only toward
  telling it from noise, and counts for less if its numbers have under eight bits. Once 12 packets in
  a row have fit its fixed bits, even with long pauses among them, no movement is taken for noise.
- Two descriptions are the same format only if their names and all their bits agree.
- A simulated hand keeps to a described format's range and buttons.
- A stream is clean if it's made of whole packets in listed formats, changes format only across a
  long pause, has no long pause inside a packet, and its short pauses don't keep falling inside
  packets instead of between them. Odd movement only ever raises doubt.
- Pauses that keep falling inside packets are taken for a lost byte, whichever format they suit
  instead. That's when another alignment fits the fixed bits and three more of the pauses, or when
  three pauses in a row, with no others among them, each begin a packet of any one listed format.
- After three such pauses in a row, the packets that they suggest are followed, however odd their
  movement. Until they're confirmed, it's reported in doubt.
- With pauses between packets, a stroke that's missing the start of its first packet loses at most
  eight packets.
- A packet's movement is reported before its buttons, and releases come before presses.
- A packet with no movement makes no move event. A touchpad's pressure isn't reported.
- A release is reported even in doubt. A press that was withheld comes once the decoder is sure, if
  the button is still down. That includes a button that came up and went down again in doubt.
- If no pause bears out the end of a doubt, and more than three packets are held back, a press waits
  until one more packet has fit, or a long pause comes. So does the movement after it, but the oldest
  of eight packets is reported in doubt. If the decoder loses its place first, they're dropped.
- The pointer doesn't move while the decoder says that it's lost.
- A change of format releases the buttons as a loss does, and so does `finish`. They too have to be
  seen up before they're pressed again.
- The format event comes when a format is confirmed that differs from the last, or from the expected
  one.
- If a device's first packet stands alone and its format wasn't expected, its movement counts, but
  its press may be withheld, since it could be the end of a longer packet. If it was expected, the
  press is withheld only if the packet moves fast, as noise would.
- A slow line withholds a first press just where the same bytes without pauses would. That lasts from a
  new decoder or a `finish` until a button is pressed, or a byte comes that's no part of a packet.
- Packets that are held back when the alignment is lost are dropped, unless a new format turns out to
  begin exactly where they ended, and they couldn't be the end of its first packet. So are those of a
  search that a long pause cuts short.
- A gap of exactly the short or the long pause counts as that pause.
- A byte that's timed before the previous one is refused and changes nothing. Equal times are fine.
  The clock may start over after `finish`, or once a tick has seen a long pause.
