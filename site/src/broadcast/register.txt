Call | Name                    | North | East   | kHz  | Hours       | Instrument | Signature tune (a dash adds a beat)
MRM  | Radio Marram            |  53.1 |    4.8 | 6012 | 05-13 15-01 | reed       | D5 B4 G4 B4 D5- G5- E5 C5 D5--
SKY  | Skerry Light            |  62.0 |   -7.0 | 6026 | 14-10       | oscillator | A5- E5- A5- E5 D5 A4--
TMB  | Voice of the Salt Road  |  16.8 |   -3.0 | 6043 | 03-08 18-00 | strings    | F5 D5 C5- F5 D5 A4- G4 A4 F4--
PMR  | Pamir Observatory       |  38.2 |   74.0 | 6057 | 14-03       | bells      | Bb4- F5- C5- G5- E5- Bb5--
CDL  | Radio Cordillera        | -15.8 |  -69.4 | 6072 | 21-06       | flute      | E5 A5- A5 G5 E5- C5 D5 C5 A4--
HLC  | Weather Ship Halcyon    |  52.0 |  -30.0 | 6088 | 19-09       | oscillator | C5 D5 E5- C5 D5 E5- G5- D5--
MSN  | The Monsoon Service     |  10.0 |   76.3 | 6101 | 16-01       | strings    | Bb4- C5 C#5 F5- F#5 F5 C#5 C5 Bb4--
TDC  | Albatross Rock          | -37.1 |  -12.3 | 6118 | 20-08       | oscillator | G4 G5-- G4 G5-- E5 D5 E5-
NJR  | Radio Nightjar          |  47.5 |   25.0 | 6134 | 16-04       | music_box  | D5 F5 A5- Bb5 A5 G5 F5 E5- A5--
MER  | Meridian Standard       |  47.0 |    6.9 | 6150 | 01-00       | bells      | E5- G5- C5- D5- A5- G5--
KRF  | Radio Karafuu           |  -6.2 |   39.2 | 6165 | 17-04       | marimba    | Bb4 D5 F5 G5- F5 Bb5- G5 F5 D5 F5--
MTH  | The Moth Lantern        |  50.0 |   87.0 | 6181 | 15-01       | flute      | B5 F#5 G5 D5 F#5 C#5 D5- B4--
TSR  | Radio Paper Crane       |  43.5 |  143.0 | 6196 | 15-22       | strings    | A4 B4 E5- F5 E5- A5- F5 E5 B4--
BYU  | Bayou Midnight          |  29.8 |  -91.0 | 6210 | 23-08       | reed       | E5- E5 D5 B4- D5 B4 G4- A4 E4--
PTL  | Ice Station Petrel      | -54.3 |  -36.5 | 6224 | 22-06       | oscillator | F#5 F#5 F#5 B5- A5- F#5 F#5 D5--
MLT  | Radio Meltemi           |  37.0 |   25.2 | 6238 | 07-23       | strings    | A4 Bb4 C#5 D5 E5- F5 E5 D5 C#5 Bb4 A4-
SXW  | Southern Cross Wireless | -42.9 |  147.3 | 6251 | 16-20       | bells      | G5- C5 D5 E5- C6- A5 E5 G5--
AUR  | Aurora Facsimile        |  78.2 |   15.6 | 6264 | 02-06 09-15 | music_box  | C6 B5 G5 F#5 G5- D5- F#5 G5 D6--
AND  | Radio Andorinha         |  38.7 |   -9.1 | 6277 | 08-22       | strings    | E5- A5 G5 F5- E5 D5 F5- E5--
FRG  | Radio Frangipani        | -17.6 | -149.5 | 6290 | 03-08       | flute      | B4 D5 E5- A5- G5 E5 D5- E5 G5--
