# Reviews

## 2027-01-07, at 8d98ea0
I called the package from a program of my own, with packets that I encoded separately.

- 180,000 drawn sessions on ten lists, with uneven gaps, slow lines and no pauses. Each was clean, or
  had a lost byte, changes of format or both. Every clean one's movement was exact. Where the format
  didn't change, a lost byte never clicked, and with pauses it moved falsely only in a lone packet.
- 120,000 brief changes of format, fast circles with a byte lost at each of 60 places, and lone first
  clicks at each pace.
- 20,000 rough streams with the swap changed at random, against the same with it off. No fault.
- The edge of the long pause, the ends of a Duration's range, a clock that goes back, the README's
  examples, the demo and the benchmark. No fault.

### Bugs, worst first
The timing is the default, and each stream is finished at its end. Unless a case says otherwise,
there's no list, the mouse is expected, and bytes come 1 ms apart within a packet and 6 ms between.

1. **Without pauses, one lost byte stops a PS/2 or serial mouse for as long as it moves briskly.**
   - Input: list only the serial mouse of tests/mice.tests, and send every byte 8 ms apart. Send 400
     packets that alternate between `45 06 06` and `45 10 10` (70,70 and 80,80), with left down in
     packets 101 to 120. Lose the second byte of packet 11.
   - Right: all but a few of the moves, and a click of left, by rule 5 of NOTES.md. No exception fits,
     since no other byte can pass for this format's header, and it doesn't have "few bits in use".
   - Got: 8 moves and no click. It stays `lost` to the end, nearly ten seconds later.
   - The README's PS/2 mouse does the same (`08 46 46`, `08 50 50`), while the built-in mouse gives 397
     moves and the click from those very bytes. It also happens with bytes 1 ms apart, and at the usual
     pace with short pauses turned off. A serial mouse that draws circles, at a speed of 60 and 12
     packets a turn, lost at least 372 of 400 packets wherever the byte fell.
2. **Without pauses, a byte that was lost long before a change of format clicks at the change.**
   - Input: send every byte 1 ms apart, or 8 ms. Send `08 01 00` ten times, `08 09 00` 200 times, and
     the touchpad's `88 01 00 00 28` ten times. Lose the header of packet 11.
   - Right: no click, since no packet has a button down. The README says of such a steady movement that
     "nothing is clicked", and the owner has allowed a click only for the last packet before a change.
   - Got: after 200 packets in doubt, the touchpad's first byte brings `alignment(sure)` and
     `press(left)`. It's the same with 5 or 20 packets in place of 200, and with only the mouse listed.
3. **With pauses, a byte that's lost two packets before a change of format can move, scroll and click.**
   - Input: send `08 01 00` ten times, and rest for 400 ms. Send `08 8a 30` twice, and lose the first
     one's header. Then send `88 01 00 00 28` ten times, with no rest.
   - Right: no click, and no move but -118,48 or 1,0. Rule 7 and the ticket except only the last packet
     before the change, and this is neither a lone packet nor a stroke in the known format.
   - Got: a move of 48,8 with a scroll of -118, and a click of right. What's left is a whole touchpad
     stream with one hiccup, so the owner may prefer to widen the exception.
4. **With pauses and nothing lost, a single packet of another listed format can move the pointer falsely.**
   - Input: `08 01 00` ten times, the wheel mouse's `40 2f bb 00` (47,-69) once, and `08 01 00` ten times.
   - Right: no move but 1,0 or 47,-69. The pauses mark every packet, and the README warns of such a
     misreading only where a header is lost.
   - Got: a move of -69,0, while `sure`. About one in 40 drawn streams of this kind has a false move.
     None clicked, and none went wrong with two or three packets of the other format.
5. **On a slow line, the first click is missed if it moves by as little as 1,1.**
   - Input: with bytes 8 ms apart, send `09 01 01`, rest for 200 ms, and send `08 00 00`.
   - Right: a click of left. NOTES.md and `Decoder.new` say that an expected format's first press is
     withheld only if the packet moves fast.
   - Got: the move, and no click. It's the same for 4,0, and for the PS/2 and serial mice. With 1,0, or
     at the usual pace, it clicks.

### Known gaps, for the owner to decide
I saw each of these, and each could hurt a user. The documents name them, apart from where I say.

- **A drag can stick.** Without pauses, hold left through six of `09 01 00` and ten of `09 09 00`, and
  lose the header of packet 11. Then let go, and send 200 of `08 09 00`. Left stays down until the
  finish, and the pointer moves along the wrong axis. The README mentions only the wrong movement.
- **The pointer can fly.** Without pauses, 40 mouse packets of -10,-1 that lose their first byte move it
  27,636 to the right. Listing only the mouse prevents that.
- **The pointer can stop.** Without pauses, 200 packets of -10,1 give 9 moves if the 11th loses a byte.
- **Clicks are missed on a clean stream.** Without pauses, none is reported during a steady 9,0, nor
  during slow movement in a format whose fixed bits are all 0.
- **A click is missed after a loss or a finish,** however much later, if the button was down then and
  the next packet presses it.
- **A coarse clock clicks with nothing lost.** With the default timing and a clock that steps by 8 ms,
  40 packets of 10,1 can hold right down, and move by 1,8.
- **A lone packet can scroll or click.** `88 42 03 00 45` without its header scrolls by 69, and clicks
  right if the wheel mouse is the known format.
- **The first packet after a change of format can be misread.** After mouse packets, `40 09 32 00`
  without its header moves by 50,0. The README allows that, but rule 7 doesn't list it.
- **A flipped bit clicks,** and a PS/2 mouse that's listed as the built-in one presses back as it moves
  left.
- **A drag ends early** if the swap changes and the other button is then pressed. That's the open
  question in NOTES.md.
