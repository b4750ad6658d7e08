# Along the Night Dial

An invented radio band to explore by ear and by eye. Twenty stations send music, Morse, time signals
and pictures, and come and go as darkness moves round the globe. The page synthesizes all of its
sound.

- **Switch on, and drag the picture** to slide the band under the needle, or click a signal. Follow a
  whistle down until the set locks on. Scroll or pinch to zoom.
- **Hold the dial,** or press H, to look at the neighbors without losing your station.
- **Stay for a station's signature tune,** which comes every 40 seconds, and then say whose it is.
  That earns a card, which you can print, and a pin on the globe, which turns with a drag or the arrows.
  A whole tune waits for its name whenever you're between stations, even if its station has closed.
- **Use the handbook** to see when the others come through, and have it wake you for one. An hour on
  the band takes two minutes, and you can doze to hurry it.
- **Come back as the year turns.** The nights lengthen and shorten, and each card has places for four
  season stamps. Your cards, stamps, notes and clock are kept in your browser, and are shared by its tabs.

It's written in Stet, whose pages are experimental. It has been tried only in Chromium, and its sound
needs https or localhost.

    stet run --watch                  # serves it
    stet prove --thorough
    stet test --thorough --scripts    # needs Node 22.15 or later, and Chromium

## How it behaves

**The year.**
- Night 1 is the evening of 21 October, in old saves too, and every year has 365 days. The date changes
  at midnight, and the night's number at noon. Winter is December to February, and so on by threes.
- The sun stands 23.44° × cos(360° × d / 365) south of the equator, d days after the midnight that begins
  21 December, and its noon is at 12:00. The clock says "Daylight" exactly while it's up at home.
- "Sleep until dusk" goes to the first whole minute after sunset, and "Sleep a month" dozes 30 days.

**Planning.**
- A call is *clear* if its station can be made out from the start of its first note to the end of its
  last. The handbook gives each station's next clear call that hasn't begun, and its bars show the
  current noon to noon. During a doze, both are for the time that you'll wake.
- "Wake me" dozes to five band minutes before that call, unless it's nearer, and brings the set into
  view. It tunes the set only if you have the station's card, and never switches it on.
- The clock runs on during a doze, which is over in about three seconds at most, however long it is.
  So you wake a band minute or two after the time that you dozed to.
- After "Wake me" or "Skip the wait", a doze in any tab ends a second before the promised call, or at once
  if that's nearer, unless you go on to doze past it. During a doze, the notepad promises a call after it.

**Falling behind.**
- A page that's slow or stalls takes down the notes that it missed as it catches up, if it's no more than
  ten seconds behind. The exact limit is eleven, to allow for a late timer. Beyond that it skips to the
  present, and those notes are lost. A drag costs no note, however long it goes on.
- Nothing is taken down from the time that a doze skips, however short it is and whichever tab dozed. A tab
  knows of another's doze once the browser has told it, and after a stall it waits a tenth of a second for that.

**Stamps.**
- A card has a place for each season's stamp. A new card comes with the one for the time that's printed
  on it, and a card from before there were stamps has autumn's.
- Once you have a card, hearing every note of its tune within one call adds that season's stamp. A note
  counts just as it does for the notepad, in any tab. A stamp changes nothing else on the card, and no
  stamp or card is ever lost. Every station can give all four.
- While the tuned station owes this season's stamp, "Skip the wait" goes to its next clear call. The
  notepad gives that call's date if it isn't the very next, and warns if it's in another season. A new
  stamp is announced until the next call.

**The picture and the globe.**
- With the dial free, the needle stays in the middle of the picture until you zoom nearly all the way
  out. With "Show all", the band fills the picture and stays still, so a drag moves the needle.
- From 320 px up, every control of the set shows whole. So does each label on the scale with "Show all",
  except that a narrow picture leaves out the two at its ends. At other zooms, labels fade at the edges.
- A label on the globe moves round its pin to keep clear of the other labels and pins, and is left
  out if there's no room.

**Fingers and double presses.**
- A finger works the picture, the long scale or the volume once it has gone 20 px sideways, and further
  sideways than up or down, or else as it lifts from a tap or a shorter drag. If it scrolls the page first,
  or a second finger lands anywhere, it changes nothing, and nor does a tap that stops a moving page. A drag
  that the browser takes over is undone.
- For half a second after a frequency button or "Wake me", a press within 32 px of that spot does nothing.

**Holding the dial.**
- While the dial is held its frequency never changes, and a glide stops where it is. Looking around never
  changes what you hear, or costs a note, a card or a stamp. The meter, the notepad and the globe stay
  with the tuned station.
- A drag or a sideways scroll then slides the picture, which stays where it's left and goes as far as it
  would with the dial free. Zooming is about its middle, until it's so wide that the band's end pushes it
  along. The long scale's lit window follows the picture. With "Show all", nothing slides.
- Whatever is heard still appears in the picture. When any of the 4 kHz on each side of the needle is out
  of view, all of that is shown in a strip, which lies over the picture's edge on the needle's side.
- Letting go slides the picture back to the needle in about a second, at the same zoom. A press on the
  picture that began or moved while the dial was held never tunes, even if the dial is let go before it ends.
- A frequency button in the handbook lets go and tunes, and so does "Wake me" if you have the station's
  card. Other dozes, practice tunes and the switch leave the dial held. Each tab has its own hold, which
  isn't saved.

**Settled by the owner.**
- A station is far if it's 4,000 km away or more. So Svalbard, at 3,112 km, can come through at noon.
- The band follows the device's clock. If that's set back, the band repeats itself.
- A sideways scroll, or a press on the long scale, that outlasts the hold can retune the set.
- A browser that's killed can forget its latest dozes.
- A hidden tab with the volume at 0 can stop taking notes down after some minutes.
- P, kept down, works the switch at every repeat.
- A fast whistle has one mark a row, so it may be dotted.
- A save that can't be read starts afresh without a word. Cards come back from the spare logbook, unless
  none has been earned since that was introduced. Stamps have a spare too, and if a card is lost from
  both logbooks, the stamps that it earned are back with its next card.

## The rules that it keeps

The proofs are of the rules alone. What the page passes to a rule, and what it does with the answer, is
only tested. The proofs don't rule out a panic, except in setting the clock for a doze.

**Reception is decided from frequency, distance and daylight along the path.**
- Proved: a station that's 4,000 km away or more has no strength while the sun is up at any of the 25
  points taken along its path, and can always be made out if it's on the air and they're all fully dark.
  In the formula for a signal's losses, more daylight never helps the lower half of the band, and in
  full daylight a higher frequency is never worse.
- Proved: each station's strength is worked out afresh for every tick, which is a 25th of a second. Its
  outlook is "Coming through" exactly when it can be made out.
- Only tested: the distances, the paths, the sun's position and the light during twilight; that the sun
  is down between those 25 points; the strength at which a station can be made out; the top of the band
  skipping over near listeners at night; that a signal's level in the air follows its strength, and that
  a station with none is silent; that every station fades there, and its sound with it; and echoes,
  whistles and static.

**Every station keeps one signature tune and an exact timetable.**
- Proved: a station has its path's strength during its sessions and none outside them, to the tick.
  Every call that it makes, three times an hour, is the same as every other.
- Only tested: that those hours and notes are the ones in site/src/broadcast/register.txt. A saved card
  holds just a call sign and a time, so the register is what keeps its tune from changing in a later
  release. Also that no two tunes have the same shape, and that every station can be heard and its card
  earned.

**The call that the handbook promises is clear, and no clear call comes sooner.**
- Proved: the call that's found for a station is after the time that's asked about, the station can be
  made out at every tick of its tune, and that's true of no call in between. The search gives up only if
  there's no clear call for a year. Each day is in the right season, and a doze is over within three
  seconds.
- Proved: once a call has been asked for, a doze that lands before it is over by its first note. A page
  that's no more than ten seconds past that landing is given all of the call so far to listen to.
- Only tested: the dates as they're written; sunrise and dusk; that a tune's length is the time that its
  notes take; that the handbook asks about the right time and sorts by the answer; its bars; and that
  "Wake me" and "Skip the wait" ask for the call that they promise, and doze to a time before it.
- Measured by hand: finding all twenty calls takes about 7 ms in April, when they're furthest off, and is
  done once a call. The bars take about 4 ms, once a day.

**A broadcast carries on while you're tuned away.** What a station sends is worked out from the time
alone, so there's nothing that could pause.
- Proved: the sound moves on a tick at a time, wherever the needle is. The picture never runs ahead of the
  clock. A doze never turns the clock back, and goes as far as it's asked to, up to a limit of over a
  thousand years.
- Only tested: that the air has what each station is sending just then, that a set that tunes away and
  back hears the same notes as one that stayed, and that the clock carries on while the page is hidden
  or closed.

**Falling up to ten seconds behind costs no note, and a doze gives none.**
- Proved: a page that's awake and up to ten seconds behind is given every tick that it missed, to show and
  to listen to. If there was one doze meanwhile, it's given every tick before that. Once it knows of a doze, it's
  given none of the skipped ticks to listen to, unless the device's clock is set back. If it has missed two
  dozes at once, or one from an earlier release's tab, it listens to none of what it missed.
- Only tested: that the page listens to just those ticks, and that it keeps looking at the clock while a drag
  holds up its timers and frames.
- Measured by hand: a held picture that's dragged for twenty seconds, with Chromium slowed forty times,
  still gives all ten notes.

**Whatever is heard also appears in the picture.** Both are made from one list of the radio waves in
the air. Even a tune that's played from the handbook goes through it.
- Proved: the set hears every wave from 290 to under 4,000 Hz from the needle, and each tone's pitch is
  that distance, to within 250 Hz.
- Proved: each of those tones has a pixel that's brighter than the limit for hiss, in the picture or in
  its strip, at any zoom and width, and wherever the picture has been slid. A picture that hasn't been
  slid away from the needle needs no strip.
- Proved: in each tick, every other tone is told to die away. Whenever the synthesizer is given the
  picture's time, it comes to within a sixth of a second of that.
- Only tested: that a tone's pixel is at its frequency on the scale; that the page draws the strip, and on
  which side; that hiss keeps to its limit, that a brighter shade never gets a darker color, that static
  shows too, and that the sound has those tones, loud enough to hear, and no others.
- Exceptions: the sound waits about 80 ms in a queue, plus the loudspeaker's own delay. A whistle that
  moves glides from one row's mark to the next. At either end of the band, the hatching can hide one of a
  practice tune's two mirrored halves.
- Only tested, by listening to the built page: that the loudspeaker plays what the canvas shows, to
  within about a quarter of a second, even after tuning away, dozing or switching off; that it plays a
  tune from the handbook; that it follows the volume control and the switch; and that it's hushed
  during a doze.

**A held dial's frequency never changes, and looking around costs nothing.**
- Proved: turning, sliding and zooming leave a held dial held, and at its frequency. A free dial turns to
  any frequency in the band that it's given. The picture's middle stays in the band, and zooming a held
  picture doesn't move it, unless the picture is widened to over 200 kHz.
- Only tested: that the page's controls and glides change the frequency in no other way; how far a drag
  slides the picture; letting go, and what does; and that the sound, the notes, the cards and the stamps
  are the same while you look around.

**Scrolling the page, or pressing a handbook button twice, never takes you off your station.** That's only
tested, with emulated fingers, and so is what fits a narrow screen.

**Identifying a station by its tune earns a card and a pin.**
- Proved: listening takes a note down exactly when it's that note's moment in a call, from a readable
  station under the needle, and never loses one. Tearing up a tune, as a wrong name does, loses all of it
  and nothing else.
- Proved: for as long as any whole tune has no card, one of them is chosen for naming between stations.
  The right name is always among the choices. Naming a tune earns a card exactly when all of it was taken
  down, the name is right, and that station hasn't sent one. The card has that station's call sign. No
  answer, right or wrong, loses or alters a card.
- Proved: the logbook and its spare, when joined, have a card from each station that's in either, and no
  card that's in neither.
- Only tested: which note belongs to which moment; that nothing is taken down while the set is off,
  during a doze or under a practice tune; that a late page goes by the controls as they stood at the
  time; that a wrong name is answered; what a card says, including when its tune was heard, and that it
  prints by itself; where its pin goes; that notes and cards are saved; and that a card outlasts a browser
  that's killed.
- Checked at run time: a saved logbook with two cards from one station, or a saved clock that's out of
  range, is refused as it's read, and the page starts that one afresh.
- Neither: if two tabs save a note in the same instant, one is lost, and is taken down again a tick later
  if it's still being played.

**A stamp is earned only by a new card or a whole call, and is never lost.**
- Proved: a call earns a stamp exactly when you have the card, it lacks that season's, and every note was
  taken down within that one call. That adds just that stamp, and takes none off any card. A new card,
  from a station that has never given a stamp, has just the one for its printed time. The two copies of
  the stamps, when joined, have every stamp that's in either and no other.
- Only tested: that an old card has autumn's alone; that every station can give all four; that only a new
  card is stamped as new; that nothing counts while the set is off, during a doze or under a practice
  tune; the count out of 80; what the notepad, the handbook and the cards show; and that stamps outlast
  a reload, another tab's save and a browser that's killed.

**No label on the globe lies over another.** That's proved of the boxes that they're given. It's only
tested that the letters fit those boxes, that labels keep off the pins, and that a label is shown when
there's room for it.

## The code

It's in site/src. The first five folders have the rules, and no vars or views.

| Folder | What's in it |
|-|-|
| world | The clock and the calendar, the earth and its sun, reception, and the stations |
| broadcast | What each station sends, its next clear call, and `Air`, which is all that reaches the antenna in one tick |
| receiver | Tuning, and turning the air into samples and into pixels |
| logging | The notes that were taken down, the cards and their stamps |
| globe | The land, whose coasts are rough and drawn by hand, the projection and the labels |
| state | The page's vars, and what changes them |
| views | What's on the screen |

test/sound.mjs listens to the built page in Chromium, with the checks in test/in_page. Nothing else
tests what reaches the loudspeaker, so run `--scripts` after a change to state/speaker.stet. It works in
real time, and repeats a measurement that a busy machine may have spoiled, so it could miss a fault that
comes and goes. test/crash.mjs earns a card and two stamps, kills Chromium and looks for them again.
test/slow.mjs listens through a call while Chromium is slowed down or kept busy, and test/hidden.mjs skips
to one in a hidden tab. test/fling.mjs flicks the page and catches it.

The page uses Stet's look, icons, dialog, tabs, tooltips and shortcuts, extra/data_table,
extra/gestures, and the buttons of extra/zoomable. It leaves out two parts that might have fitted.
`Zoomable` enlarges a finished picture both ways, but the band zooms only in frequency and is repainted
sharply. Toasts go away, but a wrong name has to stay on the notepad beside the tune, and a new stamp
is announced there too.
