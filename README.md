# Along the Night Dial

An invented radio band to explore by ear and by eye. Twenty stations send music, Morse, time signals
and pictures, and come and go as darkness moves round the globe. The page synthesizes all of its
sound.

- **Switch on, and drag the picture** to slide the band under the needle, or click a signal. Follow a
  whistle down until the set locks on. Scroll or pinch to zoom.
- **Stay for a station's signature tune,** which comes every 40 seconds, and then say whose it is.
  That earns a card, which you can print, and a pin on the globe.
- **Use the handbook** to see when the others come through. An hour on the band takes two minutes,
  and you can doze to hurry it. Your cards and the clock are kept in your browser.

It's written in Stet, whose pages are experimental. It has been tried only in Chromium, and its sound
needs https or localhost.

    stet run --watch                  # serves it
    stet prove --thorough
    stet test --thorough --scripts    # needs Node 22.15 or later, and Chromium

## The rules that it keeps

Each proof is about calls that return. None says that the page can't panic, or covers what a view draws.

**Reception is decided from frequency, distance and daylight along the path.**
- Proved: a station that's 4,000 km away or more has no strength while the sun is up at any of the
  points taken along its path, and can always be made out if it's on the air and they're all fully dark.
  In the formula for a signal's losses, more daylight never helps the lower half of the band, and in
  full daylight a higher frequency is never worse.
- Only tested: the distances, the paths and the sun's position; the top of the band skipping over
  near listeners at night; fading and echoes; and that a station with no strength is left out of the air.

**Every station keeps one signature tune and an exact timetable.**
- Proved: a station has its path's strength during its sessions and none outside them, to the tick.
  Every call that it makes, three times an hour, is the same as every other.
- Only tested: that a call sounds the notes that are written, that no two tunes have the same shape,
  and that every station can be heard and its card earned.

**A broadcast carries on while you're tuned away.** What a station sends is worked out from the time
alone, so there's nothing that could pause.
- Only tested: a set that tunes away and back hears the same notes as one that stayed, and the clock
  carries on while the page is closed.

**Whatever is heard also appears in the picture.** Both are made from one list of the radio waves in
the air. Even a tune that's played from the handbook goes through it.
- Proved: for the same air and tuning, each tone that the set hears has a column in the picture's row
  with a signal in it, at any zoom and width.
- Only tested: that those columns are painted brighter than the hiss, that hiss and static show too,
  and that the samples have those tones. The sound and the picture count time separately, and may
  differ by about a sixth of a second, plus the loudspeaker's own delay.

**Identifying a station by its tune earns a card and a pin.**
- Proved: a note is taken down only at its moment in a call, from a readable station under the needle.
  A report earns a card exactly when the whole tune was taken down, the name is right, and that
  station hasn't sent one. No report loses or alters a card.
- Only tested: which note belongs to which moment, that the set has to be on, what a card says, where
  its pin goes, and that both are saved.

## The code

It's in site/src. The first five folders have the rules, and no vars or views.

| Folder | What's in it |
|-|-|
| world | The clock, the earth and its sun, reception, and the stations |
| broadcast | What each station sends, and `Air`, which is all that reaches the antenna in one tick |
| receiver | Tuning, and turning the air into samples and into pixels |
| logging | The notes that were taken down, and the cards |
| globe | The land, whose coasts are rough and drawn by hand, and the projection |
| state | The page's vars, and what changes them |
| views | What's on the screen |

test/sound.mjs listens to the built page in Chromium.

The page uses Stet's look, icons, dialog, tabs, tooltips and shortcuts, extra/data_table,
extra/gestures, and the buttons of extra/zoomable. It leaves out two parts that might have fitted.
`Zoomable` enlarges a finished picture both ways, but the band zooms only in frequency and is repainted
sharply. Toasts go away, but a wrong name has to stay on the notepad beside the tune.
