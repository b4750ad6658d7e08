// Every station on the band, from the bottom of the dial to the top. They're all invented.
// Saved cards are printed from these, so broadcast/register.tests holds each to its promises.
import ./earth { point }
import ./station { Station }
import ./timetable { Session }
import ./tune { Tune }

pub const station_count = 20

// A position in `stations`.
pub type StationId = Int where 0 <= it < station_count

pub const station_ids: List<StationId> = List.filled_by(station_count, id => StationId(id))

pub const stations: [Station; station_count] = [
  Station {
    call_sign: "MRM",
    name: "Radio Marram",
    place: "Frisian Islands",
    position: point(53.1, 4.8),
    khz: 6012,
    sessions: [Session(5, 13), Session(15, 1)],
    signature: Tune(67, :major, "5 3 1 3 5- 8- 6 4 5--"),
    instrument: :reed,
    format: :music(:waltz),
    about: "Street organ waltzes",
    greeting: "Our mast stands in the dunes, and the sheep lean on it.",
  },
  Station {
    call_sign: "SKY",
    name: "Skerry Light",
    place: "Faroe Islands",
    position: point(62.0, -7.0),
    khz: 6026,
    sessions: [Session(14, 10)],
    signature: Tune(69, :minor, "8- 5- 8- 5 4 1--"),
    instrument: :oscillator,
    format: :beacon("KEEP CLEAR OF THE ROCKS"),
    about: "Morse beacon",
    greeting: "The lamp is lit and the kettle is on. Mind the rocks.",
  },
  Station {
    call_sign: "TMB",
    name: "Voice of the Salt Road",
    place: "Timbuktu",
    position: point(16.8, -3.0),
    khz: 6043,
    sessions: [Session(3, 8), Session(18, 0)],
    signature: Tune(65, :pentatonic, "6 5 4- 6 5 3- 2 3 1--"),
    instrument: :strings,
    format: :music(:ripple),
    about: "Harp music for caravans",
    greeting: "We play for those who travel when the sand is cool.",
  },
  Station {
    call_sign: "PMR",
    name: "Pamir Observatory",
    place: "Pamir Mountains",
    position: point(38.2, 74.0),
    khz: 6057,
    sessions: [Session(14, 3)],
    signature: Tune(70, :lydian, "1- 5- 2- 6- 4- 8--"),
    instrument: :bells,
    format: :time_signal,
    about: "Time signal",
    greeting: "Our clock is set by the stars, which are very near here.",
  },
  Station {
    call_sign: "CDL",
    name: "Radio Cordillera",
    place: "Lake Titicaca",
    position: point(-15.8, -69.4),
    khz: 6072,
    sessions: [Session(21, 6)],
    signature: Tune(69, :minor_pentatonic, "4 6- 6 5 4- 2 3 2 1--"),
    instrument: :flute,
    format: :music(:dance),
    about: "Panpipes of the high plain",
    greeting: "You heard us from the roof of the Andes. Wrap up warm.",
  },
  Station {
    call_sign: "HLC",
    name: "Weather Ship Halcyon",
    place: "North Atlantic",
    position: point(52.0, -30.0),
    khz: 6088,
    sessions: [Session(19, 9)],
    signature: Tune(72, :major, "1 2 3- 1 2 3- 5- 2--"),
    instrument: :oscillator,
    format: :teleprinter,
    about: "Forecasts by teleprinter",
    greeting: "Wind west, gale eight. The cook sends his regards.",
  },
  Station {
    call_sign: "MSN",
    name: "The Monsoon Service",
    place: "Malabar Coast",
    position: point(10.0, 76.3),
    khz: 6101,
    sessions: [Session(16, 1)],
    signature: Tune(66, :lydian, "3- 4 5 7- 8 7 5 4 3--"),
    instrument: :strings,
    format: :music(:drone),
    about: "Evening ragas",
    greeting: "It is raining on the studio roof. Perhaps you heard it.",
  },
  Station {
    call_sign: "TDC",
    name: "Albatross Rock",
    place: "Tristan da Cunha",
    position: point(-37.1, -12.3),
    khz: 6118,
    sessions: [Session(20, 8)],
    signature: Tune(67, :pentatonic, "1 6-- 1 6-- 5 4 5-"),
    instrument: :oscillator,
    format: :beacon("IS ANYONE THERE"),
    about: "Morse beacon",
    greeting: "So someone is there. Thank you for telling us.",
  },
  Station {
    call_sign: "NJR",
    name: "Radio Nightjar",
    place: "The Carpathians",
    position: point(47.5, 25.0),
    khz: 6134,
    sessions: [Session(16, 4)],
    signature: Tune(74, :minor, "1 3 5- 6 5 4 3 2- 5--"),
    instrument: :music_box,
    format: :music(:lullaby),
    about: "Music box lullabies",
    greeting: "For everyone who ought to be asleep by now.",
  },
  Station {
    call_sign: "MER",
    name: "Meridian Standard",
    place: "Jura Mountains",
    position: point(47.0, 6.9),
    khz: 6150,
    sessions: [Session(1, 0)],
    signature: Tune(72, :major, "3- 5- 1- 2- 6- 5--"),
    instrument: :bells,
    format: :time_signal,
    about: "Time signal",
    greeting: "We close for an hour at midnight, to wind the clock.",
  },
  Station {
    call_sign: "KRF",
    name: "Radio Karafuu",
    place: "Zanzibar",
    position: point(-6.2, 39.2),
    khz: 6165,
    sessions: [Session(17, 4)],
    signature: Tune(70, :major, "1 3 5 6- 5 8- 6 5 3 5--"),
    instrument: :marimba,
    format: :music(:dance),
    about: "Marimba dance band",
    greeting: "Hold this card to your nose. It should smell of cloves.",
  },
  Station {
    call_sign: "MTH",
    name: "The Moth Lantern",
    place: "Altai Mountains",
    position: point(50.0, 87.0),
    khz: 6181,
    sessions: [Session(15, 1)],
    signature: Tune(71, :hirajoshi, "6 4 5 3 4 2 3- 1--"),
    instrument: :flute,
    format: :pictures,
    about: "Pictures drawn in sound",
    greeting: "We draw in the dark, and hope that somebody is looking.",
  },
  Station {
    call_sign: "TSR",
    name: "Radio Paper Crane",
    place: "Hokkaido",
    position: point(43.5, 143.0),
    khz: 6196,
    sessions: [Session(15, 22)],
    signature: Tune(69, :hirajoshi, "1 2 4- 5 4- 6- 5 4 2--"),
    instrument: :strings,
    format: :music(:lullaby),
    about: "Koto before dawn",
    greeting: "Your evening is our tomorrow. It looks fine so far.",
  },
  Station {
    call_sign: "BYU",
    name: "Bayou Midnight",
    place: "Louisiana",
    position: point(29.8, -91.0),
    khz: 6210,
    sessions: [Session(23, 8)],
    signature: Tune(64, :minor_pentatonic, "6- 6 5 4- 5 4 2- 3 1--"),
    instrument: :reed,
    format: :music(:dance),
    about: "Accordion blues",
    greeting: "Coming to you from a porch on stilts. The frogs are free.",
  },
  Station {
    call_sign: "PTL",
    name: "Ice Station Petrel",
    place: "South Georgia",
    position: point(-54.3, -36.5),
    khz: 6224,
    sessions: [Session(22, 6)],
    signature: Tune(71, :minor, "5 5 5 8- 7- 5 5 3--"),
    instrument: :oscillator,
    format: :beacon("ALL WELL SEND COCOA"),
    about: "Morse beacon",
    greeting: "There are nine of us, and four hundred thousand penguins.",
  },
  Station {
    call_sign: "MLT",
    name: "Radio Meltemi",
    place: "The Cyclades",
    position: point(37.0, 25.2),
    khz: 6238,
    sessions: [Session(7, 23)],
    signature: Tune(69, :hijaz, "1 2 3 4 5- 6 5 4 3 2 1-"),
    instrument: :strings,
    format: :music(:dance),
    about: "Island dances",
    greeting: "The wind took our first antenna. This is our fourth.",
  },
  Station {
    call_sign: "SXW",
    name: "Southern Cross Wireless",
    place: "Tasmania",
    position: point(-42.9, 147.3),
    khz: 6251,
    sessions: [Session(16, 20)],
    signature: Tune(72, :pentatonic, "4- 1 2 3- 6- 5 3 4--"),
    instrument: :bells,
    format: :music(:lullaby),
    about: "Carillon at daybreak",
    greeting: "Nobody has ever heard us from farther away. Well done.",
  },
  Station {
    call_sign: "AUR",
    name: "Aurora Facsimile",
    place: "Svalbard",
    position: point(78.2, 15.6),
    khz: 6264,
    sessions: [Session(2, 6), Session(9, 15)],
    signature: Tune(72, :lydian, "8 7 5 4 5- 2- 4 5 9--"),
    instrument: :music_box,
    format: :pictures,
    about: "Pictures drawn in sound",
    greeting: "The sky is green tonight. We wish we could send that.",
  },
  Station {
    call_sign: "AND",
    name: "Radio Andorinha",
    place: "Lisbon",
    position: point(38.7, -9.1),
    khz: 6277,
    sessions: [Session(8, 22)],
    signature: Tune(69, :minor, "5- 8 7 6- 5 4 6- 5--"),
    instrument: :strings,
    format: :music(:waltz),
    about: "Guitars in the afternoon",
    greeting: "Like the swallows, we are easiest to find by day.",
  },
  Station {
    call_sign: "FRG",
    name: "Radio Frangipani",
    place: "Tahiti",
    position: point(-17.6, -149.5),
    khz: 6290,
    sessions: [Session(3, 8)],
    signature: Tune(67, :major, "3 5 6- 9- 8 6 5- 6 8--"),
    instrument: :flute,
    format: :music(:ripple),
    about: "Songs at sunset",
    greeting: "You stayed up all night for our sunset. Māuruuru.",
  },
]
