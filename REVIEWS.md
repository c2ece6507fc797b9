# Reviews

## 2027-01-09, at 62ffc21

I drove the page in Chromium, on a software GPU, by mouse, keys and touch, and checked its layout at ten window sizes. I tried starting over, double clicks, tools during a pause, a pinch and a drag off the picture with Nick in hand, making way, 30 plantings in a row, and 400 random steps. Without the page, I planted 399 trees, ran "Weigh the cross-links" on three and "Find the point of no return" on one, and put six through five minutes each of random weather and tools. In those, I checked the spec's three rules and the 15- and 60-second rules at every step, and all held. Nothing panicked. I had no real GPU.

### Bugs, worst first

Each starts from a newly opened page, at 1366 by 768.

**1. A double click on "Start it over" uses the tool on the fresh tree.**
- Input: choose Cut links, click "Cut them all", press R, and double-click "Start it over". Set noon and 65%, and play until 2:00.
- Right: the same run as after a single click, which has 760 plugs, 221 dead leaves and 69 vessels with air. README.md says that the tree comes back with the cross-links that it began with, that it counts as untouched, and that runs which are set up alike agree.
- Seen: 658 plugs, 228 dead leaves and 88 with air. The button lies over the trunk, and the second click cuts links there. The figures at 0:00 are the usual ones, so nothing warns that the comparison is spoiled.
- With Nick in hand, the fresh tree has "1 of 4,077" with air at 0:00, and R asks again. That also happens with 150 ms between the clicks, and "Replace it" does the same to the next tree.

**2. In the pause after starting over, a leaf's routes don't come from the soil.**
- Input: press R, and point at the leaf that's 643 pixels across the window and 239 down, in the left of the crown.
- Right: its routes light up down to the roots, as they do at 0:10. The tree is whole and the leaf is breathing 1.2 mL/s, and the story says that leaves pull "whole chains of it up from the roots". This pause is when students study the tree to set up a run.
- Seen: the lit route stops partway along a limb, as if it were broken. For 210 of the 949 leaves it ends above the ground. At 0:00 all 244 roots are losing water to the soil, though it's moist.

**3. During a pause, the lens is wrong about whether a leaf is cut off.**
- Input: press R and cut all the links. Nick from the trunk's middle out through its right side, and a little higher from its left side to just past the middle. Play for a second, and pause. Click "Add them all", and point at a leaf on the far right.
- Right: the lens no longer says "cut off", since the new links join the leaf to the roots. The story and the carrying power follow the tool at once.
- Seen: the loss drops from 100% to 44% and the severed story goes, but the lens says "cut off" for as long as the pause lasts.
- It's wrong the other way too. Press R, nick right across the trunk, and point at that leaf. The story says "No thread of water joins a leaf to the soil", and the lens says "breathes 0.3 mL/s" and not "cut off".

**4. The story says that the strain is draining while it climbs.**
- Input: press R, set midnight and 65%, and press Play.
- Right: a story that agrees with the lens. Dry soil strains the wood even in the dark.
- Seen: from 0:03 to 0:18 the lens goes from 0.28 to 0.96 MPa, under the words "The pull stops, and the strain drains out of the wood." At 50%, that story is still there at 1:20, with the foot of the trunk at 0.71 MPa, which is too strained to refill a vessel.
- Likewise, after a minute at noon and 28% it says "The soil is drying", with the dryness steady at 26%.

**5. Zoomed in, a drag on the leaves can move a sun that's out of sight.**
- Input: press R, set noon, and tick Days. On the picture, press the up arrow 21 times and + four times. With Look, drag to the right from the leaf at the middle of the picture's top edge.
- Right: the picture pans, as it does from any other leaf. The sun isn't in view.
- Seen: the sun moves to 12:20 and Days is unticked, which changes the run.

### For the owner to decide

- **Should a rub of the soil show during a pause, and depend on its speed?** After R, a rub with Dry soil changes neither the soil's color nor any figure until Play. How much it did depends on how many moves the mouse reported. One sweep under the whole tree, in 1 move, gives 157 vessels with air and 62% lost at 0:10. The same path in 40 moves gives 1,087 and 100%. So a student can't set up two such runs alike, or see that they differ.
- **Should the lens show a shut leaf breathing?** The proved rule leaves out the step in which a leaf closes. Left alone and paused at 0:50, one leaf reads "Leaf, pores shut", "breathes 0.4 mL/s", strain 2.13 and limit 2.12, for as long as the pause lasts.
- **Should a tree that makes way be planted in the dial's drought?** Set noon and 100%, wait three minutes, and tick Seasons. The second tree is planted in parched soil, and R brings that soil back every time. That's as README.md says, but the experiments that begin "Start over" then never begin with moist soil.
- **Should there be a clock in the first minute?** "Find the point of no return" asks for runs of 20, 30 and 40 seconds, but the only times on the page are then the chart's fixed 0:00 and 1:00.
- **Should a phone on its side get the phone's layout?** On a touch screen the picture is 156 pixels high at 844 by 390, and 96 at 844 by 330.

## 2027-01-09, second review, at a5b7f43

The code is as it was for the review above, so its bugs stand, and I looked elsewhere. I drove the released page in Chromium, on a software GPU. I tried setting up one run in different ways, the keys with the zoom buttons and inside each dialog, held keys, keys and other buttons during a drag, Caps Lock, the Back button, the dials at six window sizes, a phone, and what a screen reader is given. I ran "Strike twice", dried each side of the soil, and followed the story through six droughts. Memory stayed level over ten minutes of the tree's time. With drawing off, the clock kept real time on a processor slowed six times. Without the page, I left the seasons alone for an hour, through six trees, kept 20 trees in moist soil, and traced the routes of every breathing leaf in nine settings. Nothing panicked. I had no real GPU and no real screen reader.

### Bugs, worst first

Each starts from a newly opened page, at 1366 by 768.

**1. Two runs whose dials and boxes all read the same give different figures.**
- Input: press R, set 12:00 with the Sun dial and 65% with the Drought dial, and play until 2:00. Do it again, but drag the sun to the top of the sky, letting go 850 pixels across the window and 43 down. Both times the page reads 12:00 and 65%, with neither box ticked.
- Right: the same figures. The ticket and README.md say that runs which are set up alike agree, README.md offers both ways to move the sun, and nothing on the page tells these two setups apart.
- Seen: 221 dead leaves, 760 plugs and 83% lost by the dial, and 72, 768 and 88% by the drag. Letting go at 851, 852 and 853 also reads 12:00, and gives 221, 85 and 175 dead leaves. A class that compares two runs would put that down to whatever else it had changed.
- It needs no drag. After R, untick Days and set 65%: at 2:00 there are 255 dead leaves and 676 plugs. Move the Sun dial one notch up and back instead, so that it again reads 8:20 with Days unticked: there are 138 and 586.

**2. Enter uses the tool on a place that's out of sight.**
- Input: press R and 6, Tab to the picture, and press the down arrow 11 times. Tab to "Zoom in", and press Enter three times. Go back with Shift+Tab, and press Enter.
- Right: no harm that the student can't see coming. The picture shows the fork, with no ring in it. When there's no ring after R, the first Enter only brings it up.
- Seen: a vessel low in the trunk, well below the picture, is nicked, and the panel reads "1 of 4,077" with air.

**3. Holding Enter on "Start it over" uses the tool on the fresh tree.** This is the first review's bug 1, by the keys.
- Input: press R and 6, and Tab to the picture. Press the down arrow 11 times, + twice, and Enter. Press R, Tab to "Start it over", and hold Enter until it has repeated twice.
- Right: a fresh tree with no air, as after a short press. README.md says that it counts as untouched.
- Seen: "1 of 4,077" with air, paused at 0:00.

**4. A rub goes on behind "Things to try".**
- Input: press R and 6. Start a drag to the left of the trunk, and press ? before reaching it. With the guide open, move the mouse on to the right, past the trunk, and let go.
- Right: the rub ends when the guide covers the tree, as it does when N or R asks its question.
- Seen: the trunk is nicked right across behind the guide, with 28 vessels full of air and 100% lost.

**5. The Sun dial gives a screen reader a number that isn't the time.**
- Input: press R, and read the dial in Chromium's accessibility tree.
- Right: 8:20, as the page shows. The experiments ask for noon and for night.
- Seen: "Sun", with the value "500" and no description.

### For the owner to decide

- **Should the tree wait while "Things to try" is open?** The guide has over 300 words, and P and R do nothing while it's open, though it lists them. Open it on a new page and read for 90 seconds: the tree then has 119 plugs and 83% lost. The first three experiments need a healthy tree, and don't say to start over.
- **Should cutting the links kill leaves with no drought at all?** Press R, cut them all, and set noon and 0%. The page reads 0% lost, but by 2:00 there are 134 dead leaves and 28 plugs, in soaked soil. "Weigh the cross-links" has no run without a drought, so students will put all of the harm down to the 65%.
- **Should the story of rain hide a collapse?** Press R, play 10 seconds at noon and 100%, and turn the dial down to 60%. For the next six seconds the story says that "the strain eases", while the vessels with air go from 275 to 712 and the loss from 81% to 97%.
- **Should a phone show the lens with the tree?** At 360 by 740 the lens starts 765 pixels down the page, so a student who touches a vessel can't see it in the lens without scrolling.
