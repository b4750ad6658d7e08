# Along the Night Dial

This is a web page where you explore an invented radio band by ear and by eye. Twenty stations send
music, Morse, time signals and pictures, and they come and go as darkness moves round the globe. If you
can name a station by its signature tune, it sends you a card to print and gets a pin on your globe.
The page synthesizes all of its sound.

## Earn your first card

You need Stet, Node 22.15 or later, and Chromium. Run this in the project's folder, and leave it running:

    stet run --watch

1. Open http://127.0.0.1:8080. A first visit begins at 21:14 on 21 October, with the dial at 6,165.0 kHz.
   The notepad says "Switch the set on to take down its signature tune. Name the station, and it will
   send you a card."
2. Press "Switch on and listen" straight away, and wait 17 seconds while the tune is played and taken down.
3. The notepad offers Radio Karafuu, Radio Meltemi, The Monsoon Service and Voice of the Salt Road.
   Choose Radio Karafuu.
4. Your card says 6,165 kHz, Night 1, 21:21 and 7,363 km, and it has the autumn stamp.

If you miss that tune, it comes again every 40 seconds, and your card will have a later time.

To find another station, drag the picture or click a signal, and follow its whistle down until the set
locks on. Scroll or pinch to zoom, and turn the globe with a drag or the arrows. The handbook under the
set says when each station comes through, and "How to listen" explains the rest.

## Its rules, and how they're checked

A rule that's *proved* holds for every input to the functions that decide it. What the page passes to
those functions, and what it does with their answers, is only tested. Nothing is proved unless it's
listed as proved below.

### The clock and the year

An hour on the band takes two real minutes, and time moves in *ticks* of a 25th of a second. You can
*doze* to skip ahead. The clock runs on during a doze, so you wake a band minute or two after the time
that you dozed to.

These are proved:
- The picture never runs ahead of the clock, and each day is in the right season. Winter is December to
  February, and the other seasons follow by threes.
- A doze never turns the clock back, and goes as far as it's asked to, up to a limit of over a thousand
  years. It's over within three seconds, however long it is.

These are only tested:
- The clock carries on while the page is hidden or closed. It follows the device's clock, so the band
  repeats itself if that's set back.
- Night 1 is the evening of 21 October, in old saves too, and every year has 365 days. The date changes
  at midnight, and the night's number at noon.
- The sun stands 23.44° × cos(360° × d / 365) south of the equator, d days after the midnight that begins
  21 December, and its noon is at 12:00. The clock says "Daylight" exactly while it's up at home.
- "Sleep until dusk" goes to the first whole minute after sunset, and "Sleep a month" dozes 30 days.

### Reception

Reception is decided from frequency, distance and daylight along the path. A station is *far* if it's
4,000 km away or more, so Svalbard, at 3,112 km, can come through at noon.

These are proved:
- A far station has no strength while the sun is up at any of the 25 points taken along its path. It can
  always be made out if it's on the air and they're all fully dark.
- In the formula for a signal's losses, more daylight never helps the lower half of the band, and in full
  daylight a higher frequency is never worse.
- Each station's strength is worked out afresh for every tick, and its outlook is "Coming through" exactly
  when it can be made out.

These are only tested:
- The distances, the paths, the twilight and the strength at which a station can be made out are right,
  and the sun is down between those 25 points.
- The top of the band skips over near listeners at night.
- A signal's level in the air follows its strength, and a station with none is silent. Every station
  fades, and its sound with it, and there are echoes, whistles and static.

### Tunes and timetables

Every station keeps one signature tune and an exact timetable. It plays the tune in a *call*, three times
an hour. What it sends is worked out from the time alone, so it carries on while you're tuned away.

These are proved:
- A station has its path's strength during its sessions and none outside them, to the tick, and each of
  its calls is the same as every other.
- The sound moves on a tick at a time, wherever the needle is.

These are only tested:
- The hours and the notes are the ones in site/src/broadcast/register.txt. A saved card holds just a call
  sign and a time, so the register is what keeps its tune from changing in a later release.
- No two tunes have the same shape, and every station can be heard and its card earned.
- The air has what each station is sending just then, and a set that tunes away and back hears the same
  notes as one that stayed.

### The sound and the picture

Whatever is heard also appears in the picture, since both are made from one list of the waves in the air.
Even a *practice tune*, which you play from the handbook or the notepad, goes through that list.

These are proved:
- The set hears every wave from 290 to under 4,000 Hz from the needle, and each tone's pitch is that
  distance, to within 250 Hz. In each tick, every other tone is told to die away.
- Each of those tones has a pixel that's brighter than the limit for hiss, in the picture or in a
  strip at its edge, at any zoom and width and wherever the picture has been slid. A picture that hasn't
  been slid away from the needle needs no strip.
- Whenever the synthesizer is given the picture's time, it comes to within a sixth of a second of that.

These are only tested:
- When any of the 4 kHz on each side of the needle is out of view, the strip shows all of it, and lies
  over the picture's edge on the needle's side.
- A tone's pixel is at its frequency on the scale. Hiss keeps to its limit, a brighter shade never gets a
  darker color, and static shows too.
- The sound has those tones, loud enough to hear, and no others.
- In the built page, the loudspeaker plays what the canvas shows, to within about a quarter of a second,
  even after tuning away, dozing or switching off. It plays a practice tune, follows the volume and the
  switch, and is hushed during a doze.

### Cards

The notepad takes a tune down note by note, and a whole tune waits for its name whenever you're between
stations, even if its station has closed.

These are proved:
- Listening takes a note down exactly when it's that note's moment in a call, from a station under the
  needle that can be made out, and it never loses one. Tearing up a tune, as a wrong name does, loses all
  of it and nothing else.
- For as long as any whole tune has no card, one of them is chosen for naming between stations. The right
  name is always among the choices.
- Naming a tune earns a card exactly when all of it was taken down, the name is right, and that station
  hasn't sent one. The card has that station's call sign, and no answer loses or alters a card.

These are only tested:
- Each note belongs to the right moment, and none is taken down while the set is off, during a doze or
  under a practice tune.
- A wrong name is answered. A card says the right things, including when its tune was heard, it prints by
  itself, and its pin goes in the right place.

### Stamps

A card has a place for each season's stamp.

These are proved:
- A new card, from a station that has never given a stamp, has just the stamp for its printed time.
- A call earns that season's stamp exactly when you have the card, it lacks that stamp, and every note was
  taken down within that one call. That adds just that stamp, and takes none off any card.

These are only tested:
- A note counts toward a stamp just as it does for the notepad, in any tab.
- Only a new card is stamped as new, and a card from before there were stamps has autumn's alone.
- A stamp changes nothing else on its card, and every station can give all four.
- The notepad, the handbook and the cards show the right stamps, and the count out of 80 is right. A new
  stamp is announced until the next call.

### Planning

A call is *clear* if its station can be made out from the start of its first note to the end of its last.
The handbook gives each station's next clear call, and its bars show the current noon to noon. During a
doze, both are for the time that you'll wake, and the notepad too promises a call after it.

These are proved:
- The call that's found is clear, is after the time that's asked about, and is the soonest such call. The
  search gives up only if there's no clear call for a year.
- Once a call has been asked for, a doze that lands before it is over a second before it, or at once if
  that's nearer. A page that's no more than ten seconds past that landing is given all of the call so far
  to listen to.

These are only tested:
- The handbook asks about the right time, sorts by the answer and draws its bars rightly, and a tune's
  length is the time that its notes take.
- "Wake me" and "Skip the wait" ask for the call that they promise, for every tab, and doze to a time
  before it. You can still go on to doze past it.
- "Wake me" dozes to five band minutes before its call, unless that's nearer, and brings the set into view.
  It tunes the set only if you have the station's card, and never switches it on.
- While the tuned station owes this season's stamp, "Skip the wait" goes to its next clear call. The
  notepad gives that call's date if it isn't the very next, and warns if it's in another season.

### Falling behind

A page that's slow or stalls takes down the notes that it missed as it catches up.

These are proved:
- A page that's awake and up to ten seconds behind is given every tick that it missed, to show and to
  listen to. If there was one doze meanwhile, it's given every tick before that.
- Once it knows of a doze, however short and in whichever tab, it's given none of the skipped ticks to
  listen to, unless the device's clock is set back. If it has missed two dozes at once, or one from an
  earlier release's tab, it listens to none of what it missed.

These are only tested:
- The exact limit is eleven seconds, to allow for a late timer. Beyond that the page skips to the present,
  and those notes are lost.
- The page listens to just the ticks that it's given, and goes by the controls as they stood at the time.
- It keeps looking at the clock while a drag holds up its timers and frames, so a drag costs no note,
  however long it goes on.

### Tuning

With the dial free, the needle stays in the middle of the picture until you zoom nearly all the way out.
With "Show all", the band fills the picture and stays still, so a drag moves the needle. The *long scale*
above the picture always shows the whole band. It's proved that a free dial turns to any frequency in the
band that it's given.

These are only tested:
- A finger works the picture, the long scale or the volume once it has gone 20 px sideways, and further
  sideways than up or down, or else as it lifts from a tap or a shorter drag.
- A finger changes nothing if it scrolls the page first, or a second finger lands anywhere, and nor does a
  tap that stops a moving page. A drag that the browser takes over is undone.
- For half a second after a frequency button or "Wake me", a press within 32 px of that spot does nothing.

### Holding the dial

Press "Hold the dial", or H, to look at the neighbors without losing your station.

These are proved:
- Turning, sliding and zooming leave a held dial held, and at its frequency.
- The picture's middle stays in the band, and a held picture zooms about its middle. The exception is a
  picture that's widened to over 200 kHz, which the band's end may push along.

These are only tested:
- The page's controls change a held frequency in no other way, and a glide stops where it is.
- Looking around never changes what you hear, or costs a note, a card or a stamp. The meter, the notepad
  and the globe stay with the tuned station.
- A drag or a sideways scroll slides the picture as far as it would with the dial free, and it stays where
  it's left. The long scale's lit window follows it. With "Show all", nothing slides.
- Letting go slides the picture back to the needle in about a second, at the same zoom. A press on the
  picture that began or moved while the dial was held never tunes, even if the dial is let go before it ends.
- A frequency button in the handbook lets go and tunes, and so does "Wake me" if you have the station's
  card. Other dozes, practice tunes and the switch leave the dial held.
- Each tab has its own hold, which isn't saved.

### Labels and narrow screens

A label on the globe moves round its pin to keep clear of the others, and is left out if there's no room.
It's proved that no label's box lies over another's. Labels on the picture's scale fade at its edges,
except with "Show all".

These are only tested:
- On the globe, the letters fit their boxes, labels keep off the pins, and a label is shown when there's
  room for it.
- From 320 px up, every control of the set shows whole. So does each label on the scale with "Show all",
  except that a narrow picture leaves out the two at its ends.

### What's saved

Your cards, stamps, notes and clock are kept in your browser, and are shared by its tabs. So that no card
or stamp is lost, the logbook and the stamps each have a spare copy.

It's proved that the two logbooks, when joined, have a card from each station that's in either and no card
that's in neither, and that the two copies of the stamps have every stamp that's in either and no other.

It's only tested that notes, cards and stamps outlast a reload, that stamps outlast another tab's save, and
that cards and stamps outlast a browser that's killed.

A save is checked each time that it's read, and a logbook with two cards from one station or a clock that's
out of range is refused. Cards then come back from the spare. If a card is lost from both logbooks, the
stamps that it earned are back with its station's next card.

## Known limits

- Nobody has tried a real phone or listened by ear. The page has been tried only in Chromium, with emulated
  fingers, and Stet's pages are experimental.
- The sound needs https or localhost. It waits about 80 ms in a queue, plus the loudspeaker's own delay.
- A moving whistle has one mark in each row of the picture. So a fast one may be dotted, while its sound
  glides from one mark to the next.
- At either end of the band, the hatching can hide one of a practice tune's two mirrored halves.
- A sideways scroll, or a press on the long scale, that outlasts the hold can retune the set.
- P works the switch at every repeat if it's kept down.
- A hidden tab with the volume at 0 can stop taking notes down after some minutes.
- A tab knows of another's doze only once the browser has told it. After a stall, it waits a tenth of a
  second for that.
- If two tabs save a note in the same instant, one is lost. It's taken down again a tick later if it's
  still being played. That's neither proved nor tested.
- A browser that's killed can forget its latest dozes.
- A save that can't be read starts afresh without a word. The spare logbook can't bring cards back if none
  has been earned since it was introduced.
- The proofs don't rule out a panic, except in setting the clock for a doze.
- The test of the loudspeaker works in real time, and repeats a measurement that a busy machine may have
  spoiled. So it could miss a fault that comes and goes.

## Working on it

These two commands check a change. The first proves the rules, and the second runs the tests, which takes
about a quarter of an hour.

    stet prove --thorough
    stet test --thorough --scripts

The code is in site/src. The first five folders have the rules, and no vars or views.

| Folder | What's in it |
|-|-|
| world | The clock and the calendar, the earth and its sun, reception, and the stations |
| broadcast | What each station sends, its next clear call, and `Air`, which is all that reaches the antenna in one tick |
| receiver | Tuning, and turning the air into samples and into pixels |
| logging | The notes that were taken down, the cards and their stamps |
| globe | The land, whose coasts are rough and drawn by hand, the projection and the labels |
| state | The page's vars and what changes them, including the timekeeper that moves the band on |
| views | What's on the screen, and the page tests, which have a file for each subject and share helpers.tests |

The scripts in test/ drive the built page in Chromium.
- sound.mjs listens to it, with the checks in test/in_page. Nothing else tests what reaches the
  loudspeaker, so run `--scripts` after a change to state/speaker.stet.
- crash.mjs earns a card and two stamps, kills Chromium and looks for them again.
- slow.mjs listens through a call while Chromium is slowed down or kept busy.
- hidden.mjs skips to a call in a hidden tab, and fling.mjs flicks the page and catches it.

Three things were measured by hand. Finding all twenty calls takes about 7 ms in April, when they're
furthest off, and is done once a call. The handbook's bars take about 4 ms, once a day. A held picture
that's dragged for twenty seconds, with Chromium slowed forty times, still gives all ten notes.

The page uses Stet's look, icons, dialog, tabs, tooltips and shortcuts, extra/data_table,
extra/gestures, and the buttons of extra/zoomable. It leaves out two parts that might have fitted.
`Zoomable` enlarges a finished picture both ways, but the band zooms only in frequency and is repainted
sharply. Toasts go away, but a wrong name has to stay on the notepad beside the tune, and a new stamp
is announced there too.
