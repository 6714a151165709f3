# Notes
README.md explains the words that are used here, and its limits describe the exceptions.

## Rules that must always hold
These hold with no list of formats and with every list that's accepted, however the swap is set or
changed.
1. Nothing is clicked while the decoder isn't sure where the packets begin.
2. When the decoder loses its place, it lets go of every button, so none sticks.
3. If nothing was lost, the pointer moves exactly as far as I moved the mouse. The exception is a
   very short stroke in a format that the decoder doesn't know.
4. Bytes from before and after a long pause are never put into one packet.
5. After a lost byte or a change of format, the mouse soon works again by itself. The exceptions are
   the pointer that stops or strays and the drag that sticks without pauses, and the button that has
   to be seen up.
6. The pointer never lags by more than a few packets, and no byte takes more than a fixed amount of
   work, which is counted in jobs.
7. With pauses between packets, one lost byte in a stroke never moves the pointer in a way that I
   didn't, wherever in the stroke it falls. The exceptions are a lone packet, a very short stroke
   that passes for one in the format that the decoder knows, a short stroke that's also cut off or has
   a hiccup, and a byte that's lost in the last three packets before a change of format with no long
   pause, or in the first after it.
8. Nothing is ever read or announced as a format that I didn't list. With no list, the four built-in
   formats are the listed ones.
9. The swap never changes a move, alignment or format event, or when it comes.
10. Where only one reading fits the fixed bits, a described mouse moves and clicks again within 16
    packets of the start, a lost byte or a change of format, however briskly it moves.
11. With pauses between packets and nothing lost, every move is one that I made, however briefly the
    device changes to another listed format. The packets around such a change may be dropped.

## Other rules
- **The order of events.** A packet's movement is reported before its buttons, and releases come before
  presses. A packet with no movement makes no move event, and a touchpad's pressure isn't reported.
- **The format event** comes when a format is confirmed that differs from the last, or from the
  expected one.
- **The button that has to be seen up.** A loss, a change of format and `finish` each release the
  buttons, and so does a press that takes a held button's name after a change of the swap. Such a
  button has to be seen up before it's pressed again, however long the mouse rests. So does one that
  was released in doubt just before a loss. It's the device's own button, whatever the swap then calls
  it. Being seen up in doubt counts only if the decoder then gets sure with no loss in between.
- **The withheld press.** A release is reported even in doubt, but a press comes once the decoder is
  sure, if the button is still down. That includes a button that came up and went down again in doubt.
  If no pause bears out the end of the doubt, and more than three packets are held back, the press
  waits until one more packet has fit, or a long pause comes. So does the movement after it, but the
  oldest of eight packets is reported in doubt.
- **The first press.** If a device's first packet is lone and its format wasn't expected, its movement
  counts, but its press may be withheld, since it could be the end of a longer packet. If it was
  expected, the press is withheld only if the packet moves fast, as noise would. A slow line withholds
  it just where the same bytes without pauses would. That lasts from a new decoder or a `finish` until
  a button is pressed, or a byte comes that's no part of a packet.
- **Dropped packets.** Packets that are held back when the alignment is lost are dropped, even if they
  were only waiting with a press. The exception is that a new format turns out to begin exactly where
  they ended, and they couldn't be the end of its first packet. The packets of a search that a long
  pause cuts short are dropped too.
- **Pauses that keep falling inside packets** are taken for a lost byte, whichever format they suit
  instead. That's when another alignment fits the fixed bits and three more of the pauses, or when
  three pauses in a row, with no others among them, each begin a packet of any one listed format. The
  packets that those three suggest are then followed, and reported in doubt until they're confirmed.
  Fewer hiccups leave a stream clean, and odd movement only ever raises doubt.
- **A described format** has the same rules for doubt as a built-in one. But its movement only helps to
  tell it from noise, so fixed bits and pauses alone choose between it and another reading. That
  movement counts for less if its numbers have under eight bits. Once 12 packets in a row have fit its
  fixed bits, even with long pauses among them, no movement is taken for noise.
- **Two descriptions** are the same format only if their names and all their bits agree.
- **A simulated hand** keeps to a described format's range and buttons.
- **The clock.** A gap of exactly the short or the long pause counts as that pause, and equal times are
  fine. A byte that's refused for being timed before the previous one changes nothing. The clock may
  start over once a tick has seen a long pause, as it may after `finish`.
