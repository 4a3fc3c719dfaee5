Title: Warming Up

OCTAGON
S#E#R#O
TORNADO
R#R#N#D
INITIAL
C#E#T#E
HARNESS

Across
1 Shape of a stop sign (7)
5 It carried Dorothy to Oz (7)
6 First letter of a name (7)
7 Straps for a carthorse (7)

Down
1 Largest living bird (7)
2 Jack Russell, for one (7)
3 Hard, speckled stone (7)
4 Ramen or udon (7)

Title: Tea Break

AISLE#CLANG
P#T#L#O#T#I
PIONEER#TEN
R#R#C#R#I#G
OAK#TREACLE
P###R#C###R
RECEIPT#WEB
I#H#C#N#H#R
APE#ITERATE
T#S#T#S#L#A
ESSAY#SPEND

Across
1 A bride walks up it (5)
4 Sound of a dropped pan (5)
7 Early settler (7)
8 Perfect score (3)
9 Acorn's ambition (3)
10 Dark, sticky syrup (7)
11 Proof of purchase (7)
13 Spider's work (3)
14 Gibbon or gorilla (3)
15 Do over and over (7)
16 Short piece of prose (5)
17 Part with money (5)

Down
1 Fitting (11)
2 Bird that brings babies (5)
3 It boils the kettle (11)
4 Freedom from error (11)
5 Room in the roof (5)
6 What the witch's house was made of (11)
12 Game of kings and queens (5)
13 Moby Dick, for one (5)

Title: The Long Way Round

SARDINE#CLASSIC
E#O#N#N#O#H#C#O
APART#DANDELION
S#S#E#L#C#A#E#F
INTERDEPENDENCE
D###C#S#R###T#S
EXPRESS#T#AMISS
##E#D#####V#S##
DANCE#C#ELASTIC
E#I###L#V#L###O
SYNCHRONIZATION
S#S#O#B#D#N#M#C
EQUITABLE#CRANE
R#L#E#E#N#H#G#R
TRAILER#THEREIN

Across
1 Small oily fish that is a byword for being tightly packed (7)
5 The Derby, the Oaks or a book that never goes out of print (7)
9 Poles ___, or as different as can be (5)
10 Yellow weed whose name comes from the French for “lion's tooth” (9)
11 The state of needing each other, as bees and flowers do (15)
12 Agatha Christie set a murder on the Orient one (7)
14 A cup of tea would never go this way (5)
15 Fred Astaire and Ginger Rogers would face the music and do this (5)
17 It holds up socks and springs back when stretched (7)
19 Perfect timing, as of spies' watches or some swimmers' strokes (15)
22 Fair to everyone concerned, as the sharing of a birthday cake should be (9)
23 Wading bird that can be seen on building sites (5)
24 Foretaste of a film, or something towed behind a car (7)
25 “___ lies the rub”, as Hamlet is often wrongly thought to have said (7)

Down
1 In the music-hall song, I do like to be beside it (7)
2 Sunday dinner with Yorkshire pudding and all the trimmings (5)
3 Put in a good word on another's behalf, as a patron saint is asked to (9)
4 Like a Möbius strip, or a wet Sunday afternoon (7)
5 An evening at the Proms, or the pitch that an orchestra tunes to (7)
6 Full steam this way, as the captain might ring down to the engine room (5)
7 Marie Curie, Rosalind Franklin or anyone else who lives by experiment (9)
8 Own up, whether to a priest in church or to Poirot in the library (7)
13 Iberia, Florida or Crimea: almost an island (9)
14 Sudden fall of snow down a mountain, or of letters through the door (9)
15 Trifle, crumble or whatever else comes round on a trolley after the main course (7)
16 To hit someone hard, or in British slang the clothes they stand up in (7)
17 The Declaration of Independence holds some truths to be self-___ (7)
18 A thriving business is a going one, and a worry is a cause for it (7)
20 In Monopoly it replaces four houses (5)
21 A child may be the spitting one of a parent (5)

Title: Sunday Jumbo

CHEETAH#OASIS#PANTHER
O#A#H#A#T#C#T#R#E#A#E
NURSE#METRONOME#CLIFF
F#T#O#S#E#O#R#S#T#K#L
INHERITOR#TEMPERATURE
R###E#E###E###N#R###C
MONITOR#WORSE#TRIDENT
##O#I###O###X###N#S##
MUSIC#TANGERINE#EXCEL
A#T#A#O#D#A#S#A###A#E
SWALLOW#EIGHT#GORILLA
O#L###E#R#E#E#L#E#A#K
NIGHT#REFERENCE#PUTTY
##I#E###U###C###L#O##
SCARLET#LADLE#SPARROW
T###E#R###E###I#C###H
ENCAPSULATE#BALLERINA
N#O#H#M#R#P#E#E#A#S#T
CELLO#PORCELAIN#BISON
I#O#N#E#O#S#C#C#L#U#O
LONGEST#WATCH#ELEMENT

Across
1 Fastest land animal (7)
5 Desert watering hole (5)
8 Pink cartoon cat (7)
12 Florence Nightingale, for one (5)
13 It ticks on top of a piano (9)
14 White sight at Dover (5)
15 One who gains from a will (9)
16 A thermometer takes it (11)
17 Computer screen, or a large lizard (7)
19 For better or for ___ (5)
21 Neptune's spear (7)
23 The food of love, said Orsino (5)
24 Small, easily peeled orange (9)
27 Be outstanding (5)
29 One doesn't make a summer (7)
30 Rowing crew (5)
31 Silverback (7)
33,52 Rembrandt's best-known painting, after “The” (5,5)
35 Letter from a former employer (9)
36 Glazier's paste (5)
37 Miss in a game of Cluedo (7)
39 Soup server (5)
41 He killed Cock Robin (7)
43 Sum up neatly (11)
46 Margot Fonteyn, for one (9)
48 Jacqueline du Pré's instrument (5)
49 Fine china (9)
50 American buffalo (5)
51 Like the day at midsummer (7)
52 See 33
53 Neon or nickel (7)

Down
1 Make certain (7)
2 Third planet from the sun (5)
3 True on paper, at least (11)
4 Pet with a wheel (7)
5 Tarka, for one (5)
6 Vespa or Lambretta (7)
7 Upset in a teacup (5)
8 Gift that is here and now (7)
9 Smooth-skinned peach (9)
10 Poem of seventeen syllables (5)
11 Think it over, as a mirror does (7)
18 Longing for the old days (9)
19 Louis Armstrong's kind of world (9)
20 The state of being (9)
22 Moving staircase (9)
23 Worker in stone (5)
24 Pisa's leans (5)
25 Like a keen beaver (5)
26 Two under par (5)
28 In need of a plumber (5)
32 Not one of a kind (11)
34 Bell's invention (9)
37 Cut-out for painting letters (7)
38 Miles Davis played it (7)
40 Like Baikal, among lakes (7)
41 It is golden (7)
42 Stand for knick-knacks (7)
44 Two dots, one above the other (5)
45 Robin Hood's missile (5)
46 Place for a bucket and spade (5)
47 Edition of a magazine (5)

Title: Running Rings
By: Cassini
Note: Read the circled letters from top to bottom.
Note: They name something with rings of its own.
Explanation: The circled letters spell SATURN.
Explanation: Its rings are made mostly of ice.

(S)C(AT)TER
H#I#A#E
ACROBAT
M#P#L#(U)
PIONEE(R)
O#R#A#(N)
OUTPUTS

Across
1 Throw here and there, as seed (7)
5 Tumbler in the circus ring (7)
6 One who blazes a trail (7)
7 Amounts that factories make (7)

Down
1 It lathers on the head (7)
2 Heathrow or Gatwick (7)
3 Scene posed by silent actors (7)
4 Comes back, like a boomerang (7)
