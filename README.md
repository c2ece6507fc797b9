# Threads of Water

This page lets a forestry class watch drought harm a tree from within. Sunlit leaves pull beads of water up about 4,000 linked vessels. As the soil dries, strained vessels turn amber and red, air breaks into them, and their load shifts to their neighbors. Leaves shut their pores, and wither if every route to them is broken. A short drought is survived, a long one leaves scars, and a worse one kills.

## A first experiment

Run `stet run`, and open http://127.0.0.1:8080 in a browser that has WebGPU. Then find out what the cross-links between vessels are worth.

1. Press R to start over. The tree waits at 0:00.
2. Choose Cut links, click "Cut them all", and set the Drought dial to 65%.
3. Press Play, and pause as the time at the chart's right end reaches 2:00.
4. Press R, say yes, and do the same with Add links and "Add them all".

| At 2:00 | Vessels plugged | Leaves dead | Carrying power lost |
|-|-|-|-|
| With no links | 477 | 748 | 69% |
| With every link | 850 | 7 | 80% |

Leaves are still dying at 2:00, so a pause that's a second late shows 25 in place of the 7. Links let air spread, but they also give water a way round it. "Things to try" on the page has more experiments, and lists the keys.

You can also drag the sun, rub the soil dry or wet, rub the wood to cut or add links, and nick vessels to let air in. Point at a vessel or a leaf to see it in the lens, and scroll or pinch to zoom. Without a mouse, Tab to the picture. The arrows then point, Shift and an arrow rubs, Enter or Space taps, and +, - and 0 zoom.

## The rules

The tree moves on in *steps*, 20 to a second, and all of its clocks stop during a pause. Vessels and cross-links meet at *junctions*, and *strain* is the water that a junction is short of. A place is *at ease* under 0.5 MPa of strain. It's *joined to a root* if a chain of water-filled vessels and open links leads to one.

A **proved** rule holds whatever the weather or a person does. The proofs count time in steps, and say nothing of a call that panics. It's only tested that the page takes 20 steps a second, that each control does the right thing, and that the page prints and draws what was worked out.

### Water

These are proved:

- **Water taken from the soil equals water in the tree plus water breathed out.** What the tree starts with counts as taken, and what the soil draws back is subtracted.
- **An air-filled vessel carries nothing,** and nor does a plugged one or a cut link.
- In a step, a junction gains or loses just what its own vessels, links, roots and leaves move. It never holds less than nothing.
- Each water-filled vessel and open link carries the whole flow that was worked out for it, unless that step's flows would overdraw a junction.

Working out the flows is only tested: they balance, and a failure throws its load onto the rest. So are the soil, the rain, the seasons and how much a vessel holds.

### Air and plugs

These are proved:

- By the formulas, a wider vessel passes water more easily and has a lower limit. The limit is lower still while an open link joins one of its ends to an air-filled vessel. A plug doesn't count as air.
- Unless it's nicked, a vessel fails only if it began the step past its limit, and never while both ends are at ease. Past the limit it has a chance of failing, which more strain never lowers. It empties into the junction above it.
- A vessel refills only after 15 seconds of air, with water from an end that began the step at ease and joined to a root. If both ends did, it takes from the one that's less strained when its turn comes.
- A vessel is plugged in the step after it has held air for 60 seconds on end, and never sooner. It then stays plugged, even if it's nicked, and holds nothing.

It's only tested that vessels do fail and refill, by chance and at the intended rates, and that the limits are the right size. The chance of failing grows until the strain is 1 MPa past the limit. But for plugs, a wet night would refill every vessel, even with every link cut.

### Leaves

These are proved:

- **A leaf's pores are closed whenever the strain on its supply is past its limit.** They're also closed while it lies fallen. A leaf that starts a step closed breathes nothing in it.
- A leaf is dead just when it has lain fallen for 60 seconds on end, and then it never buds or breathes.
- The tree dies in the step in which its last leaf does, and that time never changes. Its wood keeps to the same rules afterward.

It's only tested that leaves shade each other, that closing pores spares the vessels, and that a leaf withers without water and grows back if it gets some in time. So is how much harm each drought does.

### Tools

These are proved:

- Cut links can only cut links, Add links can only add them, and Nick can only let air in or cut links. The other tools change no vessel or link. Cutting or adding them all reaches every link and no vessel.
- No tool refills a vessel or moves the clock of a bubble or a fallen leaf, and no step cuts or adds a link. Neither one moves or widens a vessel, or changes a leaf's limit.

These are only tested:

- One rub changes each patch of soil as a tap at the nearest point of its path would. It shows at once, even during a pause, and separate rubs add up.
- A rub lasts from press to release, or until the tool is changed. By the keys, it lasts while Shift is down or it goes straight on, as it would with Sticky Keys. A held Enter or Space taps once.
- Each tool does the same along a path, however many moves it comes in. The tools for the wood get finer as you zoom in.

### The dials

Their notches are ten minutes and 1% apart. While Days and Seasons are ticked, the sun and the drought move by themselves.

It's proved that a dial whose box is unticked holds exactly what it reads, and that moving onto a notch never changes the reading. It's also proved that planting leaves both dials reading exactly the weather that the page remembers for that tree. For the weather that the page opens in, this exactness is checked at run time. That a dial takes the nearest notch is only tested.

### Planting

N plants the next tree, and R starts this one over. These are proved:

- **A tree that someone has worked on is never replaced without a yes,** in that N, R and making way each need a yes, or a check that found no work.
- Starting over makes the same tree afresh at 0:00, in the weather that the page remembers. It doesn't change which tree is next.
- A tree is due to make way just when it has been dead for 30 seconds, or is at least 15 minutes old with more than half of its leaves dead.

These are only tested:

- Any use of a tool but Look is work, even if it touched nothing, and so is cutting or adding all the links. The dials, the sun, pausing and zooming aren't, and a fresh tree has had none. A reload asks nothing and saves nothing.
- The tree lives on while the page asks, but a rub ends. The rest of a double click or tap on an answer does nothing, and nor do the repeats of a held key. A press is separate once it's 0.7 seconds or 40 pixels from the last.
- A tree that's due and has had no work makes way as if N were pressed, but only while Seasons is ticked. That can happen during a pause. Nothing else replaces a tree.
- Starting over pauses the page, and puts the dials, boxes, seasons, soil, panel and lens back as they were at this tree's first planting. The lens stays on the trunk until you next point. The zoom and the tool are kept.
- **Two runs that are set up in that pause with the same readings, boxes, zoom and tool paths, and then left alone, give the same figures at the same times.**
- A new tree has no air, plugs or fallen leaves. It has already breathed for 11 seconds, in soil no drier than 25%, so its accounts don't start at nothing and drier soil first draws water back. From 8:00 to 16:00, at 25% or less, its breathing leaves are fed from the roots at 0:00.

That a new tree's parts fit together is checked at run time, and a test plants many.

### The panel

These are proved:

- The accounts add up, none is negative, and each is within a tenth of a liter of the truth.
- The counts of plugs and dead leaves are right, and the carrying power lost is 100% just when no living leaf is joined to a root.
- The story of death is chosen just when the tree is dead. Until then, a severed story is chosen just when no living leaf is joined to a root. It doesn't say how air clears once plugs are found to block every route, though finding that out is only tested.
- Over 25% dryness at the roots, the tree never gets the story of a thriving day or a restful night, and only then does it get one of dry soil.
- One plug or dead leaf makes a tree scarred, and it never gets a story that's meant for an unscarred one.

These are only tested:

- The carrying power is the steady flow with every root at no strain and every living leaf's supply at 1 MPa. The loss compares that with every vessel full and every leaf alive, and the links as they are. It's measured each second, after a tool and at a pause, and rounded to the nearest percent.
- "Shut by strain or fallen" counts dead leaves, but not those that are only closed for the night.
- The story tells the most pressing thing, going by the living leaves, or else of scars or dry soil. A dead tree's gives the time of death.
- The chart starts a minute wide, widens to three, and then keeps the last three. Its shares run to 100%, and the breath to 1,100 mL/s.
- The lens gives a strain and a limit, except for air, a plug or a dead twig. Pointing at a leaf lights the routes that feed it.
- Plugs are pink, and hatched up close, and a dead leaf's twig ends in a pale, forked snag. The tree outlives the loss of the GPU.

## Known limits

These five are bugs:

- During a pause, the lens's "cut off" doesn't follow what a tool has just done.
- Zoomed in, a drag near the picture's edge can move a sun that's out of sight, which unticks Days.
- After the zoom buttons are used, Enter can use the tool on a place that's out of sight.
- A rub goes on behind "Things to try", if that's opened in the middle of it.
- A screen reader gets the Sun dial in minutes, such as "500" for 8:20.

These may surprise a class:

- There's no gravity, the tree doesn't dry the soil, and time and flows are sped up. Real trees mostly grow new vessels in place of refilling old ones.
- Cutting every link kills leaves without any drought. At noon and 0%, 114 are dead by 2:00.
- The tree goes on while "Things to try" is open, and P and R do nothing there.
- The page shows no running time in the first minute.
- A tree that makes way in a drought is followed by one in that dry soil, which R then brings back.
- The story of rain can hide a collapse for some seconds, and the lens can show a leaf breathing in the step in which it shuts.
- An upright phone has the lens below the screen's edge, and one on its side has very little room for the picture.
- The page has only been tried on a software GPU, with emulated touch, so its real frame rate is unknown.

## The code

It's all in site/src. `stet prove` proves the claims, and `stet test` runs the tests, which takes over ten minutes with those in Chromium.

| To find | Look in |
|-|-|
| One step of everything, which is the place to start | world.stet |
| The terms and times that the claims use, kept apart from the code | rules.stet |
| The ledger of all the water | sap.stet, parts.stet |
| How a tree grows | limbs.stet, anatomy.stet |
| The flows, the routes and the carrying power | flow.stet, network.stet, supply.stet, power.stet |
| Vessels failing, and leaves withering | air.stet, bore.stet, foliage.stet |
| The weather, the soil and the tools | weather.stet, soil.stet, tools.stet, rub.stet |
| The panel's figures and stories, and the lens's words | report.stet, subject.stet |
| The picture | draw/, beads.stet, framing.stet |
| The page's loop, and the changes that wait for it | page/lab.stet, page/orders.stet |
| N, R and making way | page/planting.stet, page/work.stet |
| The pointer and the keys, and where a rub ends | page/stage.stet, page/rubbing.stet |

A module's tests are beside it, and helpers/ has what they share. In page/, the tests of asking, making way, starting over and the dials each have a file, and experiments.tests has whole runs with exact figures. The page's figures are compared with a twin of its tree, and the carrying power with a slow model.

The page uses Stet's look, icons, dialog, shortcuts, tooltips, gestures and zoom buttons. It leaves out `Zoomable` itself, which scales finished markup, since the canvas is drawn afresh at each zoom and a drag may be a tool's.
