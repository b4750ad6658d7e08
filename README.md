# Along the Night Dial

An invented radio band to explore by ear and by eye. Twenty stations send music, Morse, time signals
and pictures, and come and go as darkness moves round the globe. The page synthesizes all of its
sound.

- **Switch on, and drag the picture** to slide the band under the needle, or click a signal. Follow a
  whistle down until the set locks on. Scroll or pinch to zoom.
- **Stay for a station's signature tune,** which comes every 40 seconds, and then say whose it is.
  That earns a card, which you can print, and a pin on the globe.
- **Use the handbook** to see when the others come through. An hour on the band takes two minutes,
  and you can doze to hurry it. Your cards and the clock are kept in your browser.

It's written in Stet, whose pages are experimental. It has been tried only in Chromium, and its sound
needs https or localhost.

    stet run --watch                  # serves it
    stet prove --thorough
    stet test --thorough --scripts    # needs Node 22.15 or later, and Chromium

## The rules that it keeps

Each proof is about calls that return. None says that the page can't panic. They all stop short of the
folders state and views, so what the page passes to a rule, and does with its answer, is only tested.

**Reception is decided from frequency, distance and daylight along the path.**
- Proved: a station that's 4,000 km away or more has no strength while the sun is up at any of the 25
  points taken along its path, and can always be made out if it's on the air and they're all fully dark.
  In the formula for a signal's losses, more daylight never helps the lower half of the band, and in
  full daylight a higher frequency is never worse.
- Proved: the air records each station's strength for that very tick, and no station is put into it
  with none. A station's outlook is "Coming through" exactly when it can be made out.
- Only tested: the distances, the paths, the sun's position and the light that it gives; the top of the
  band skipping over near listeners at night; that a signal's level in the air follows its strength;
  that every station fades there, and its sound with it; and echoes, whistles and static.

**Every station keeps one signature tune and an exact timetable.**
- Proved: a station has its path's strength during its sessions and none outside them, to the tick.
  Every call that it makes, three times an hour, is the same as every other.
- Only tested: that those hours and notes are the ones in site/src/broadcast/register.txt. A saved card
  holds just a call sign and a time, so the register is what keeps its tune from changing in a later
  release. Also that no two tunes have the same shape, and that every station can be heard and its card
  earned.

**A broadcast carries on while you're tuned away.** What a station sends is worked out from the time
alone, so there's nothing that could pause.
- Proved: each tick of sound moves the synthesizer's count on by one, wherever the needle is. The ticks
  that are chosen for the picture never run ahead of the clock, and none is skipped unless the page is
  over two seconds behind. A doze never turns the clock back.
- Only tested: that the air has what each station is sending just then, that a set that tunes away and
  back hears the same notes as one that stayed, and that the clock carries on while the page is hidden
  or closed.

**Whatever is heard also appears in the picture.** Both are made from one list of the radio waves in
the air. Even a tune that's played from the handbook goes through it.
- Proved: for the same air and tuning, each tone that the set hears has a pixel in the picture's row
  that's shaded above the limit for hiss, at any zoom and width. In each tick, the synthesizer releases
  every voice that isn't one of those tones. Whenever it's told the picture's time, it comes to within a
  sixth of a second of that. The sound then waits about 80 ms in a queue, plus the loudspeaker's own delay.
- Only tested: that hiss keeps to its limit, that a brighter shade never gets a darker color, that static
  shows too, and that the samples have those tones and no others. A whistle that moves glides from one
  row's mark to the next.
- Only tested, by listening to the built page: that the loudspeaker plays what the canvas shows, to
  within about a quarter of a second, even after tuning away, dozing or switching off; that it plays a
  tune from the handbook; that it follows the volume control and the switch; and that it's hushed
  during a doze.

**Identifying a station by its tune earns a card and a pin.**
- Proved: listening takes a note down exactly when it's that note's moment in a call, from a readable
  station under the needle, and never loses one. Tearing up a tune loses all of it and nothing else.
- Proved: the right name is always among the choices. A report earns a card exactly when the whole tune
  was taken down, the name is right, and that station hasn't sent one. The card has that station's call
  sign and the report's time. No report loses or alters a card.
- Only tested: which note belongs to which moment; that nothing is taken down while the set is off,
  during a doze or under a practice tune; what a card says, and that it prints by itself; where its pin
  goes; and that both are saved.
- Checked at run time: a saved logbook with two cards from one station, or a saved clock that's out of
  range, is refused as it's read, and the page starts that one afresh.

## The code

It's in site/src. The first five folders have the rules, and no vars or views.

| Folder | What's in it |
|-|-|
| world | The clock, the earth and its sun, reception, and the stations |
| broadcast | What each station sends, and `Air`, which is all that reaches the antenna in one tick |
| receiver | Tuning, and turning the air into samples and into pixels |
| logging | The notes that were taken down, and the cards |
| globe | The land, whose coasts are rough and drawn by hand, and the projection |
| state | The page's vars, and what changes them |
| views | What's on the screen |

test/sound.mjs listens to the built page in Chromium, with the checks in test/in_page. Nothing else
tests what reaches the loudspeaker, so run `--scripts` after a change to state/speaker.stet. It works in
real time, and repeats a measurement that a busy machine may have spoiled, so it could miss a fault that
comes and goes.

The page uses Stet's look, icons, dialog, tabs, tooltips and shortcuts, extra/data_table,
extra/gestures, and the buttons of extra/zoomable. It leaves out two parts that might have fitted.
`Zoomable` enlarges a finished picture both ways, but the band zooms only in frequency and is repainted
sharply. Toasts go away, but a wrong name has to stay on the notepad beside the tune.
