# Reviews

## 2027-01-07, at 8d98ea0
I called the package from a program of my own, with packets that I encoded separately.

- 180,000 drawn sessions on ten lists, with uneven gaps, slow lines and no pauses. Each was clean, or
  had a lost byte, changes of format or both. Every clean one's movement was exact. Where the format
  didn't change, a lost byte never clicked, and with pauses it moved falsely only in a lone packet.
- 120,000 brief changes of format, fast circles with a byte lost at each of 60 places, and lone first
  clicks at each pace.
- 20,000 rough streams with the swap changed at random, against the same with it off. No fault.
- The edge of the long pause, the ends of a Duration's range, a clock that goes back, the README's
  examples, the demo and the benchmark. No fault.

### Bugs, worst first
The timing is the default, and each stream is finished at its end. Unless a case says otherwise,
there's no list, the mouse is expected, and bytes come 1 ms apart within a packet and 6 ms between.

1. **Without pauses, one lost byte stops a PS/2 or serial mouse for as long as it moves briskly.**
   - Input: list only the serial mouse of tests/mice.tests, and send every byte 8 ms apart. Send 400
     packets that alternate between `45 06 06` and `45 10 10` (70,70 and 80,80), with left down in
     packets 101 to 120. Lose the second byte of packet 11.
   - Right: all but a few of the moves, and a click of left, by rule 5 of NOTES.md. No exception fits,
     since no other byte can pass for this format's header, and it doesn't have "few bits in use".
   - Got: 8 moves and no click. It stays `lost` to the end, nearly ten seconds later.
   - The README's PS/2 mouse does the same (`08 46 46`, `08 50 50`), while the built-in mouse gives 397
     moves and the click from those very bytes. It also happens with bytes 1 ms apart, and at the usual
     pace with short pauses turned off. A serial mouse that draws circles, at a speed of 60 and 12
     packets a turn, lost at least 372 of 400 packets wherever the byte fell.
2. **Without pauses, a byte that was lost long before a change of format clicks at the change.**
   - Input: send every byte 1 ms apart, or 8 ms. Send `08 01 00` ten times, `08 09 00` 200 times, and
     the touchpad's `88 01 00 00 28` ten times. Lose the header of packet 11.
   - Right: no click, since no packet has a button down. The README says of such a steady movement that
     "nothing is clicked", and the owner has allowed a click only for the last packet before a change.
   - Got: after 200 packets in doubt, the touchpad's first byte brings `alignment(sure)` and
     `press(left)`. It's the same with 5 or 20 packets in place of 200, and with only the mouse listed.
3. **With pauses, a byte that's lost two packets before a change of format can move, scroll and click.**
   - Input: send `08 01 00` ten times, and rest for 400 ms. Send `08 8a 30` twice, and lose the first
     one's header. Then send `88 01 00 00 28` ten times, with no rest.
   - Right: no click, and no move but -118,48 or 1,0. Rule 7 and the ticket except only the last packet
     before the change, and this is neither a lone packet nor a stroke in the known format.
   - Got: a move of 48,8 with a scroll of -118, and a click of right. What's left is a whole touchpad
     stream with one hiccup, so the owner may prefer to widen the exception.
4. **With pauses and nothing lost, a single packet of another listed format can move the pointer falsely.**
   - Input: `08 01 00` ten times, the wheel mouse's `40 2f bb 00` (47,-69) once, and `08 01 00` ten times.
   - Right: no move but 1,0 or 47,-69. The pauses mark every packet, and the README warns of such a
     misreading only where a header is lost.
   - Got: a move of -69,0, while `sure`. About one in 40 drawn streams of this kind has a false move.
     None clicked, and none went wrong with two or three packets of the other format.
5. **On a slow line, the first click is missed if it moves by as little as 1,1.**
   - Input: with bytes 8 ms apart, send `09 01 01`, rest for 200 ms, and send `08 00 00`.
   - Right: a click of left. NOTES.md and `Decoder.new` say that an expected format's first press is
     withheld only if the packet moves fast.
   - Got: the move, and no click. It's the same for 4,0, and for the PS/2 and serial mice. With 1,0, or
     at the usual pace, it clicks.

### Known gaps, for the owner to decide
I saw each of these, and each could hurt a user. The documents name them, apart from where I say.

- **A drag can stick.** Without pauses, hold left through six of `09 01 00` and ten of `09 09 00`, and
  lose the header of packet 11. Then let go, and send 200 of `08 09 00`. Left stays down until the
  finish, and the pointer moves along the wrong axis. The README mentions only the wrong movement.
- **The pointer can fly.** Without pauses, 40 mouse packets of -10,-1 that lose their first byte move it
  27,636 to the right. Listing only the mouse prevents that.
- **The pointer can stop.** Without pauses, 200 packets of -10,1 give 9 moves if the 11th loses a byte.
- **Clicks are missed on a clean stream.** Without pauses, none is reported during a steady 9,0, nor
  during slow movement in a format whose fixed bits are all 0.
- **A click is missed after a loss or a finish,** however much later, if the button was down then and
  the next packet presses it.
- **A coarse clock clicks with nothing lost.** With the default timing and a clock that steps by 8 ms,
  40 packets of 10,1 can hold right down, and move by 1,8.
- **A lone packet can scroll or click.** `88 42 03 00 45` without its header scrolls by 69, and clicks
  right if the wheel mouse is the known format.
- **The first packet after a change of format can be misread.** After mouse packets, `40 09 32 00`
  without its header moves by 50,0. The README allows that, but rule 7 doesn't list it.
- **A flipped bit clicks,** and a PS/2 mouse that's listed as the built-in one presses back as it moves
  left.
- **A drag ends early** if the swap changes and the other button is then pressed. That's the open
  question in NOTES.md.

## 2027-01-07, at f71c216
A second look, where the review above didn't go. I called the package from another project, with
packets that I encoded separately.

- 720,000 drawn strokes on 21 lists: clean, with hiccups, stalls of the host, an extra byte, pauses
  before only some packets, a stream cut short, and two losses far apart or in strokes that follow
  each other. Also reading in batches, and 40,000 clean sessions of four strokes, whose movement was
  always exact.
- 450,000 awkward strokes with pauses, on 4,500 drawn lists, with the ignored bits set too. One lost
  byte never clicked, and moved falsely only in the very short stroke that NOTES.md allows.
- Bad lists and descriptions and their messages, extreme seeds for the hand, and a listener that
  fails, which the compiler refuses. No fault.
- The benchmark before and after the swap. Any difference was less than this machine's noise.

### Bugs, worst first
The timing and pace are as in the review above, a rest is 1 s, and each stream is finished at its end.

1. **One lone packet makes a format count as known, so a lost header then clicks.**
   - Input: with no list, expect the touchpad, and send `88 01 00 00 28` ten times. Rest, and send the
     wheel mouse's `40 01 00 00` once. Rest, and send `88 42 03 00 45` without its header.
   - Right: no click and no format event. The touchpad is still the known format, since no other was
     confirmed. The README says that one lost byte causes neither "unless the decoder knows a format
     other than the device's", and that a lone packet can click only "if the decoder knows that shorter
     format".
   - Got: `format(wheel_mouse)`, `sure`, and a click of right. Without the wheel mouse's packet, there's
     only the misread move that the README allows.
   - It needs no second device. After the ten packets, send `88 41 03 00 45` twice, each after a rest
     and without its header. That announces the wheel mouse, and holds left down until the next byte or
     the finish. A tick an hour later doesn't release it.
   - The very short stroke goes wrong in the same way. Expect the mouse, send `08 01 00` ten times, rest,
     send `88 01 00 00 28` once, rest, and send `08 88 01` twice without the first header. NOTES.md says
     that it's dropped, and rule 7 has no exception for it. It moves by 1,8 and scrolls by -120.
2. **Without pauses, a stream that ends partway through a packet clicks, if a byte was lost long before.**
   - Input: expect the mouse, and send every byte 1 ms apart, or 8 ms. Send `08 01 00` ten times and
     `08 09 00` 200 times, and lose the header of packet 11. Then send one more `08`, and finish, as when
     the mouse is unplugged.
   - Right: no click, since no packet has a button down. The README says of a byte lost in such a
     movement that "nothing is clicked", and warns only of several bytes lost "close together".
   - Got: after 200 packets in doubt, `finish` gives `sure` and a click of left. Without the last `08`,
     it doesn't. It's the same with only the mouse listed.
   - This is close to bug 2 above, but needs no change of format, so a cure for that one may miss it.
3. **A described mouse's clicks are missed for as long as it moves briskly, though nothing is lost.**
   - Input: list only the PS/2 mouse, and leave 23 ms between packets, which is 40 a second. Send 400
     packets that alternate between `08 46 46` and `08 50 50`, with left down in packets 101 to 120.
   - Right: a click of left. The stream is clean, its format is expected, and a long pause marks every
     packet. NOTES.md lets fast movement withhold only the press of a first packet, and the README's
     missed clicks in a described format need a line without pauses, or few bits in use.
   - Got: 400 moves and no click. It's never `sure`, in ten seconds. The built-in mouse clicks with those
     very bytes and times. Ten packets of `08 01 00` beforehand cure it, but then one lost byte brings
     it back.
   - With the PS/2 and serial mice listed, send the serial stream of bug 1 above, 8 ms a byte, and lose
     nothing. If no format is expected, or it follows ten PS/2 packets and a rest, there's no click and
     no format event for serial. With no rest, the pointer stops too. Rule 5 says that it soon works.
   - It's close to bug 1 above, which needs a lost byte and no pauses. It's narrow, since circles at
     speeds of 30 to 100 did click.

### More known gaps, for the owner to decide
I saw each of these, and each could hurt a user.

- **The README's advice on batches isn't enough for a slow reader.** It says to make the two pauses
  equal, but not that they then have to be longer than the time between batches. With both at 20 ms, 200
  packets of `08 0a 01` that are read every 33 ms lose about 40% of their movement. Read every 24 or
  40 ms, with each batch ending after a header, they move by 1,8 and hold right down. With both at
  100 ms, they're exact.
- **A stall of the host can send the pointer flying, or click, with nothing lost.** Send 60 packets of
  `08 f6 ff`. If the host stalls for 200 ms after the 11th header, and then gets the waiting bytes at
  once, the pointer moves 18,424 to the right. In a run of `08 09 00`, two stalls of 100 ms that each
  follow a header, with 27 bytes at once between them, click left. The README doesn't mention stalls.
- **A withheld press can land far from where it was made.** Without pauses, send five of `08 0a 00`,
  100 of `09 0a 00` and three of `09 01 00`. Left is pressed 950 to the right of where it went down, on
  whatever is there. NOTES.md says that the press comes late, but not that the pointer moves on.
- **A lost byte and one more mishap can misread a short stroke, even with pauses.** After a rest,
  `08 09 00` without its header, and then just `08` and a finish, clicks left. Two of `08 bd 2d`,
  without the first header and with a 4 ms hiccup before the first `2d`, scroll by -67.
