North-America -168,66 -162,70 -156,71 -140,69 -128,70 -115,68 -98,68 -95,72 -88,68 -82,69 -82,66 -90,64 -95,60 -92,57 -82,55 -80,51 -77,56 -78,62 -72,61 -68,58 -64,60 -61,56 -56,52 -60,50 -67,49 -64,46 -60,46 -66,43 -67,45 -71,43 -70,41 -74,40 -76,35 -81,31 -80,25 -83,28 -84,30 -90,29 -95,29 -97,27 -98,22 -95,18 -91,19 -90,21 -87,21 -89,16 -83,15 -84,11 -81,9 -77,9 -78,7 -81,7 -86,10 -88,13 -92,14 -94,16 -97,16 -105,19 -106,23 -112,29 -114,32 -113,28 -109,23 -112,25 -115,29 -117,33 -121,35 -124,40 -124,48 -128,51 -134,58 -140,60 -148,61 -154,58 -164,55 -158,59 -162,59 -166,62 -161,64
South-America -77,8 -75,11 -71,12 -68,11 -62,11 -57,6 -52,5 -50,0 -44,-2 -40,-3 -35,-5 -35,-9 -39,-13 -39,-18 -42,-23 -48,-25 -49,-29 -54,-35 -58,-34 -57,-38 -62,-39 -65,-42 -67,-46 -66,-48 -69,-51 -65,-55 -71,-55 -75,-51 -75,-46 -73,-42 -73,-37 -71,-31 -70,-19 -76,-14 -81,-6 -80,-3 -81,-1 -77,4
Africa -6,36 -2,35 3,37 10,37 11,34 19,30 21,33 29,31 32,31 34,26 37,21 39,16 43,12 45,10 51,12 48,5 41,-2 39,-6 41,-15 35,-20 35,-24 33,-26 32,-29 27,-34 20,-35 18,-33 15,-27 12,-18 14,-11 12,-5 9,-1 10,4 6,4 4,6 -2,5 -8,4 -13,8 -17,13 -16,18 -17,21 -14,26 -10,29 -9,33
Eurasia -9,37 -9,43 -2,43 -1,46 -5,48 1,50 5,53 9,54 8,57 11,57 11,54 20,54 22,58 24,57 24,59 30,60 22,60 21,63 25,65 22,66 17,62 19,60 16,56 13,55 11,59 7,58 5,59 5,62 11,65 15,69 26,71 33,70 41,67 34,66 37,64 44,66 44,68 54,68 68,69 70,73 80,72 87,75 104,78 113,76 113,74 128,73 131,71 141,73 152,71 161,69 170,70 180,69 190,66 186,64 180,65 178,62 170,60 164,60 162,55 157,51 156,57 163,62 155,59 143,59 135,55 141,53 140,48 135,43 131,43 128,39 129,35 126,34 125,40 121,39 121,41 118,39 122,37 119,35 122,30 119,25 114,22 108,22 106,19 109,15 109,11 105,9 100,14 99,10 103,5 104,1 101,3 98,8 98,16 94,16 92,22 87,21 80,15 80,10 77,8 73,16 73,21 70,21 66,25 57,26 51,28 48,30 51,24 56,26 60,22 55,17 44,13 42,17 35,28 33,30 35,32 36,37 28,37 26,40 31,41 35,42 41,41 38,45 34,44 31,47 28,43 28,41 23,40 24,38 22,36 19,42 13,46 12,44 18,40 16,38 15,40 9,44 3,43 3,42 0,40 -1,37 -5,36
Australia 114,-22 121,-19 126,-14 129,-15 131,-11 137,-12 135,-15 140,-18 142,-11 146,-19 153,-25 153,-31 150,-38 146,-39 140,-38 138,-34 135,-35 131,-31 124,-33 116,-35 115,-30
Greenland -73,78 -60,82 -35,83 -15,81 -20,76 -22,70 -32,68 -40,65 -43,60 -49,61 -54,67 -54,71 -59,75 -69,76
Antarctica -180,-90 -180,-78 -150,-77 -130,-74 -100,-73 -75,-72 -65,-66 -58,-63 -62,-69 -61,-75 -40,-78 -12,-71 30,-70 55,-66 72,-69 90,-66 135,-66 170,-71 164,-77 180,-78 180,-90
Baffin -90,73 -78,73 -68,70 -62,66 -66,62 -72,64 -78,64 -73,68 -80,70 -88,70
Victoria -125,72 -122,75 -105,73 -101,69 -114,69
Ellesmere -118,76 -96,81 -70,83 -63,82 -78,78 -80,75 -105,75
Britain -6,50 1,51 2,53 -2,56 -2,58 -5,59 -6,56 -3,54 -5,52 -3,51.5
Ireland -10,51.5 -6,52 -5.5,55 -10,54.5
Iceland -24,65 -22,66.5 -15,66.5 -13,65 -19,63
Svalbard 11,79 20,80.5 27,80 17,76.5
Novaya-Zemlya 52,71 56,75 68,77 58,73 57,70.5
Newfoundland -59,48 -56,51.5 -53,47
Cuba -85,22 -81,23.5 -74,20 -78,20
Hispaniola -74,18 -73,20 -68,19 -69,18
Madagascar 49,-12 50.5,-16 47,-25 44,-25 43,-21 44,-16
Sri-Lanka 80,10 82,7 80,5.5
Japan 130,31 129,34 136,37 140,40 140,43 142,46 146,43 142,41 141,35 135,33
Sakhalin 142,46 142,54 144,49
Taiwan 120,23 121.5,25.5 122,24 121,22
Philippines 120,18.5 122.5,18.5 122,15 126,11 126.5,6 122,7 122,11 120,15
Borneo 109,1 117,7 119,5 116,-4 110,-3
Sumatra 95,6 98,5 106,-3 105,-6 101,-3
Java 105,-6 112,-6.5 120,-8 119,-9.5 107,-8
Sulawesi 119,-5 120,1 125,1.5 122,-1 123,-5
New-Guinea 131,-1 138,-1.5 146,-5 151,-11 144,-8 142,-9.5 138,-8 137,-5
Tasmania 144.5,-40.5 148.5,-40.5 148,-43.5 146,-44
North-Island 173,-34.5 178.5,-38 175.5,-42 173.5,-39
South-Island 172.5,-40.5 174.5,-42 170,-47 166,-46
