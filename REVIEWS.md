# Reviews

## 8 January 2027, at 80d262b

I read the rules, the state and the views, and drove the built page in headless Chromium, in real time,
with a mouse, keys and touch. Nobody has listened by ear, and I tried no other browser.

These went right:
- The ticket's cases 1, 2, 3 and 5, a second tab's own hold, and H while a control that it disables has
  the focus.
- 500 random drags, scrolls, zooms, clicks and keys on a held dial, from 390 to 1,920 px wide and at both
  ends of the band. The frequency never moved, and what's heard was always in the picture or its strip.
- All twenty cards from midsummer on, each at the call that "Wake me" promised, with the dial held and the
  picture slid away. At full speed, a recording of a tune has the same notes with and without dragging.
- Two tabs that earn stamps from one call, a double click on a right or a wrong name, a card printed on
  one page, and a saved logbook and stamps that were cut short, emptied or removed.

### Bugs, worst first

**1. On a slow device, looking around with the dial held costs the whole tune.**
- Input: the ticket's case 4, at 1,280 × 800, with Chromium's CPU throttling at 6×. On a first visit,
  switch on and hold the dial. From 21:17 to 21:22, drag the picture to and fro by a tenth of its width,
  with about 60 mouse moves a second.
- Right: all ten notes are taken down. The ticket says that it must hold that looking around never
  "costs me a note, a card or a stamp", and so does README.md.
- Seen: no note was taken down, and the notepad still asked "Who is this?", in 3 runs of 3. With the same
  throttling and no drag, all ten were, in 3 of 3. With Radio Karafuu's card, on 20 December, the drag
  cost the winter stamp in 3 of 3.
- The throttling that it takes will depend on the machine. Here the notes survived 5×. With a finger, at
  390 px wide, they survived 6×, and at 8× six of the ten were lost. In one of two recordings at that
  width, made at 6× with a mouse, the drag also silenced the set for seven seconds.

**2. "Skip the wait", pressed early in a long doze, sleeps through the start of its call.**
- Input: have Radio Karafuu's card without its winter stamp, and be tuned to it with the set on, on
  5 December at 21:10. Press "Sleep a month", and then "Skip the wait" 0.3 or 0.5 seconds later. The
  notepad is saying "Its next clear call is at 21:20."
- Right: you wake before that call, and it earns the stamp. README.md says that "Skip the wait" goes to
  the next clear call.
- Seen: on 4 January the doze ended after the 21:20 call had begun. It earned no stamp, and the notepad
  said "Its next clear call is at 21:40." Pressed 0.7 or 0.9 seconds later, the button worked.

**3. A press on the long scale while the dial is held retunes the set, if it's let go first.**
- Input: on a first visit, switch on, and press the right arrow five times, to 6,166.5. Press H. Press
  the mouse on the disabled long scale, near 6,030, press H again, and release the mouse.
- Right: 6,166.5. README.md says "A touch that began or moved while the dial was held never tunes, even
  if the dial is let go before it ends."
- Seen: the dial glided to 6,165.0. Likewise, a drag of the long scale that was held at 6,115.8, moved,
  and then let go, ended at 6,118.0.

**4. On a phone that's 320 px wide, the power button is nearly all cut off.**
- Input: open the page at 320 × 640, with touch.
- Right: the whole button shows, since a phone has no other way to switch the set off.
- Seen: about 10 of its 44 px show, with none of its icon. "Next station" is cut nearly in half. Both
  fit at 360 px.

### For the owner to decide

- **Should a sideways scroll that outlasts the hold retune the set?** It does. I began a scroll while the
  dial was held and pressed H part way, and the rest of it took the dial from 6,165.0 to 6,181.4. A drag
  doesn't do that. A trackpad goes on scrolling after the fingers lift, so this could cost a stamp.
- **Should the clock outlast a browser that's killed, as cards and stamps do?** It doesn't. I slept two
  months, to 20 December, and killed Chromium 15 seconds later. The next visit was on 21 October.
- **Should a page that stalls for over two seconds lose notes?** The claims allow it. A stall of 2.5
  seconds at the start of a call left six notes of ten, and the notepad doesn't say why.
