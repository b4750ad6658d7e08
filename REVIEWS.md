# Reviews

## 8 January 2027, at 80d262b

I read the rules, the state and the views, and drove the built page in headless Chromium, in real time,
with a mouse, keys and touch. Nobody has listened by ear, and I tried no other browser.

These went right:
- The ticket's cases 1, 2, 3 and 5, a second tab's own hold, and H while a control that it disables has
  the focus.
- 500 random drags, scrolls, zooms, clicks and keys on a held dial, from 390 to 1,920 px wide and at both
  ends of the band. The frequency never moved, and what's heard was always in the picture or its strip.
- All twenty cards from midsummer on, each at the call that "Wake me" promised, with the dial held and the
  picture slid away. At full speed, a recording of a tune has the same notes with and without dragging.
- Two tabs that earn stamps from one call, a double click on a right or a wrong name, a card printed on
  one page, and a saved logbook and stamps that were cut short, emptied or removed.

### Bugs, worst first

**1. On a slow device, looking around with the dial held costs the whole tune.**
- Input: the ticket's case 4, at 1,280 × 800, with Chromium's CPU throttling at 6×. On a first visit,
  switch on and hold the dial. From 21:17 to 21:22, drag the picture to and fro by a tenth of its width,
  with about 60 mouse moves a second.
- Right: all ten notes are taken down. The ticket says that it must hold that looking around never
  "costs me a note, a card or a stamp", and so does README.md.
- Seen: no note was taken down, and the notepad still asked "Who is this?", in 3 runs of 3. With the same
  throttling and no drag, all ten were, in 3 of 3. With Radio Karafuu's card, on 20 December, the drag
  cost the winter stamp in 3 of 3.
- The throttling that it takes will depend on the machine. Here the notes survived 5×. With a finger, at
  390 px wide, they survived 6×, and at 8× six of the ten were lost. In one of two recordings at that
  width, made at 6× with a mouse, the drag also silenced the set for seven seconds.

**2. "Skip the wait", pressed early in a long doze, sleeps through the start of its call.**
- Input: have Radio Karafuu's card without its winter stamp, and be tuned to it with the set on, on
  5 December at 21:10. Press "Sleep a month", and then "Skip the wait" 0.3 or 0.5 seconds later. The
  notepad is saying "Its next clear call is at 21:20."
- Right: you wake before that call, and it earns the stamp. README.md says that "Skip the wait" goes to
  the next clear call.
- Seen: on 4 January the doze ended after the 21:20 call had begun. It earned no stamp, and the notepad
  said "Its next clear call is at 21:40." Pressed 0.7 or 0.9 seconds later, the button worked.

**3. A press on the long scale while the dial is held retunes the set, if it's let go first.**
- Input: on a first visit, switch on, and press the right arrow five times, to 6,166.5. Press H. Press
  the mouse on the disabled long scale, near 6,030, press H again, and release the mouse.
- Right: 6,166.5. README.md says "A touch that began or moved while the dial was held never tunes, even
  if the dial is let go before it ends."
- Seen: the dial glided to 6,165.0. Likewise, a drag of the long scale that was held at 6,115.8, moved,
  and then let go, ended at 6,118.0.

**4. On a phone that's 320 px wide, the power button is nearly all cut off.**
- Input: open the page at 320 × 640, with touch.
- Right: the whole button shows, since a phone has no other way to switch the set off.
- Seen: about 10 of its 44 px show, with none of its icon. "Next station" is cut nearly in half. Both
  fit at 360 px.

### For the owner to decide

- **Should a sideways scroll that outlasts the hold retune the set?** It does. I began a scroll while the
  dial was held and pressed H part way, and the rest of it took the dial from 6,165.0 to 6,181.4. A drag
  doesn't do that. A trackpad goes on scrolling after the fingers lift, so this could cost a stamp.
- **Should the clock outlast a browser that's killed, as cards and stamps do?** It doesn't. I slept two
  months, to 20 December, and killed Chromium 15 seconds later. The next visit was on 21 October.
- **Should a page that stalls for over two seconds lose notes?** The claims allow it. A stall of 2.5
  seconds at the start of a call left six notes of ten, and the notepad doesn't say why.

## 8 January 2027, a second review, at 9b275a7

The code is the same as above, so I didn't try those four bugs again. I looked at the free dial on a phone,
hidden tabs, double clicks, failing storage and a long visit. Again it was the built page in headless
Chromium, in real time. Touch was emulated, and nobody has listened by ear.

These went right:
- 800 of the handbook's next clear calls, against a separate calculation in Python: every station at 40
  times, among them New Year's Eve, a season's last night, before the first night and 300 years on.
- With storage refused or full, a card and a stamp are still earned, and the page says that it can't save.
  With no sound in the browser, it says that, and they're earned too.
- There's sound, from just one worker, after 120 presses of P, after going away and Back, and after the
  tab is frozen. The heap stayed under 8 MB through eight minutes of dozing and seeking.
- A double click on a wrong name while a second whole tune is waiting, and on "Skip the wait" for a call
  twelve hours off. The keys with Caps Lock, on the sliders and tabs, and while a card is open.
- No control is cut off at 15 widths from 360 to 2,560 px. Cards have room for night 10,991, and one
  prints on one page of Letter, either way round, or of A4 on its side.

### Bugs, worst first

**1. On a phone, scrolling down to the notepad knocks the set off its station.**
- Input: a first visit at 390 × 800, with touch. Switch on. The notepad's advice is below the screen's
  edge, so scroll to it: put a finger on the picture, and swipe 300 px up and 15 px to one side, which is
  3° off straight. Wait for the 21:20 call.
- Right: the page scrolls, the set stays at 6,165.0, and Radio Karafuu's tune is taken down. The swipe
  was a scroll, and the browser took it as one. A short sideways drag would have settled back on the station.
- Seen: the page scrolled, and the dial was left at 6,164.7 or 6,165.3, off the station. The call went by
  with the notepad saying "A whistle", and no tune to name, in 3 runs of 3. Ten more swipes, quick and slow,
  lost the station unless they were perfectly straight, and at 24° left it nearly 3 kHz away. A held dial
  isn't moved.

**2. A double click on a frequency or on "Wake me" tunes to the wrong place.**
- Input: have The Moth Lantern's card, on 20 December at 21:05, with the set on. Scroll its row of the
  handbook to the middle of the screen. At 1,280 × 800, double-click its frequency. Or at 390 × 800,
  double-tap its "Wake me". I left 0.1, 0.2 and 0.3 seconds between the presses.
- Right: 6,181.0, as after one press. README.md says that both buttons tune to the station, and the
  listener never aimed at the picture.
- Seen: the first press brought the picture under the pointer, and the second retuned the set, in 6 runs
  of 6. The frequency button ended at 6,193.8, 6,196.0 and 6,198.3. "Wake me" ended at 6,227.9, so the
  promised call earned no stamp. One tap earned it.

**3. With the volume at 0, "Skip the wait" wakes too late if you go straight to another tab.**
- Input: have Radio Karafuu's card, on 20 December at 21:05. Set the volume to 0, and switch on. Press
  "Skip the wait", and open another tab within 0.4 seconds.
- Right: the whole 21:20 call is taken down, and earns the winter stamp. README.md says that "Skip the
  wait" wakes you in time unless it's pressed during a doze, and that a note counts "in any tab".
- Seen: the first one or two notes were missed, and there was no stamp, in 7 runs of 9. The stamp came
  every time with the volume at 70, with the tab left in view, with the tab hidden after 0.7 seconds,
  and with the tab hidden and no skip.

### For the owner to decide

- **Should a set that's on with its volume at 0 earn stamps in a hidden tab?** It does at first, but not
  for long. I hid it on Radio Karafuu at 13:30 on 20 December, for nine real minutes. The calls at 17:00,
  17:20 and 17:40 earned nothing, in 2 runs of 2, and nothing said why. At 70, the first earned the stamp.
  README.md allows this of a page that falls behind, but gives only a slow device as the reason.
- **Should a touch that turns into a scroll or a pinch give its station back?** It doesn't. A straight
  scroll that began on the long scale took the dial from 6,165.0 to 6,092.2, where the finger landed. A
  pinch whose first finger slid 12 px before the second landed left it at 6,161.1.
- **Should P, held down, work the switch just once, as H does the hold?** It flips it at every repeat of
  the key, so a long press leaves the set on or off by chance.

## Since these reviews

The bugs above are fixed, apart from a press on the long scale that outlasts the hold. The owner has let that
stay, and has settled every question. README.md says what holds now.
