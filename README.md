# Threads of Water

A tree, cut open to show how drought harms it from within. Sunlit leaves pull beads of water up about 4,000 linked vessels. As the soil dries, strained vessels turn amber and red, air breaks into them, and their load shifts to their neighbors. Leaves shut their pores, and wither if every route to them is broken. A short drought is survived, a long one leaves scars, and a worse one kills. Left alone, days and droughts come and go, and a tree that's dead, or old and mostly dead, is followed by a new one.

    stet run     # serves it at http://127.0.0.1:8080, for a browser that has WebGPU
    stet prove   # proves the rules
    stet test    # runs the tests, some of them in Chromium

- **Dry the soil** with the Drought dial, or rub it dry or wet. One rub, from press to release, changes each patch just as much as a tap at the nearest point of its path would, however quick it is. Separate rubs add up. The soil and its dryness show a rub at once, even during a pause.
- **Move the sun** by dragging it, or with its dial.
- **The dials are exact.** Their notches are ten minutes and 1% apart. One whose box is unticked holds just what it reads, however it got there, and a tree is planted in just the weather that they read. While Seasons is ticked, the drought follows the place in the seasons.
- **Cut or add cross-links** by rubbing the wood. They give water a way round a failure, but they let air spread too.
- **Nick** some vessels to let air in, and watch the load move.
- **Point** at a vessel or a leaf to see it in the lens, with its strain and its limit. An air-filled vessel gives only its width and "full of air", and a plugged one its width and "plugged for good". Pointing at a leaf lights the routes that feed it. Scroll or pinch to zoom.
- **Plant a new tree** with N or its button. It asks first if any tool but Look has been used on this one, and "Cut them all" and "Add them all" count. The dials, the sun, pausing and zooming don't. A reload asks nothing and saves nothing.
- **Start over** with R or its button, to run the same tree again.
- **Answering a question never uses a tool.** The rest of a double click or tap on an answer does nothing, whatever is behind it, and nor do the repeats of a held key. A press is separate once it's 0.7 seconds or 40 pixels from the last.

The chart's ends give the time since planting, which stands still during a pause. It starts a minute wide, widens to three, and then keeps the last three. The four shares run from 0 to 100%, and the top is 1,100 mL/s or more for the breath.

Without a mouse, Tab to the picture. The arrows point, Shift and an arrow rubs, Enter or Space taps once however long it's held, and +, - and 0 zoom.

"Things to try" has experiments for a class, and the keys.

## Starting over

- It plants this same tree afresh, with the vessels, cross-links and leaves that it began with, whether it's living or dead, paused or playing. **It never gives the next tree,** and N afterward plants the one that it would have before.
- The dials, Seasons, Days, the place in the seasons and the soil go back to how they were when this tree was first planted. So do the figures, the accounts, the chart and the lens. The zoom and the tool in hand stay.
- The page then waits, paused at 0:00. **Two runs that are set up during that pause with the same readings, boxes and tool paths, and then left alone, give the same figures at the same times since planting.**
- It asks first if the tree has been worked on, as N does, since that work would be lost. The fresh tree counts as untouched.

However it's planted, a tree starts with no air, plugs or fallen leaves. Between 8:00 and 16:00, at a drought of 25% or less, it's already drawing on the soil at 0:00, and each breathing leaf's routes are lit down to a root.

## Lasting harm

These clocks stand still during a pause.

- **Plugs.** A vessel that has held air for 60 seconds on end is plugged for good. It holds and carries nothing, and no longer counts as air, in the figures or in its neighbors' limits. A nick leaves it plugged, and links beside it can still be cut and added.
- **Dieback.** A leaf that has lain fallen for 60 seconds on end is dead, and never buds again. It still counts among the "shut by strain or fallen".
- **Death.** When every leaf is dead, so is the tree, and from then on the story gives the time at which it died. Its wood keeps to the same rules. Until then, the severed story goes by the living leaves.
- **Carrying power lost** imagines every root at no strain and every living leaf's supply at 1 MPa. It compares the steady flow with what would pass if every vessel were full and every leaf alive, with the cross-links as they are. It's rounded to the nearest percent, but reads 100% only when no living leaf is joined to a root.
- **Left alone.** Once a tree has been dead for 30 seconds, and while Seasons is ticked, the next one is planted as N would plant it. The same goes for a tree that's 15 minutes old, once more than half of its leaves are dead. A tree that someone has worked on stays.

## The rules

The tree moves on in *steps*, 20 to a second. Its vessels and cross-links meet at *junctions*, which hold water too. A place is *joined to a root* if an unbroken chain of water-filled vessels and open cross-links leads from it to one, and it's *at ease* if its strain is under 0.5 MPa. [sap.stet](site/src/sap.stet) has the ledger of all the water, in whole nanoliters, and [rules.stet](site/src/rules.stet) defines the terms for the proofs.

The rules in the next six lists are **proved**, whatever the weather or a person does. They share three gaps:

- The proofs count time in steps. That the page takes 20 of them a second is only tested.
- That each button, key and stroke does the right thing, and that the page prints and draws what was worked out, is only tested.
- The proofs say nothing of a call that panics. That a new tree's parts fit together is **checked at run time**, and a test plants many.

**Water**

- **Water taken from the soil equals water in the tree plus water breathed out.** What the tree starts with counts as taken, and what the soil draws back is subtracted. The soil's own water isn't counted, so the tree doesn't dry it.
- **An air-filled vessel carries nothing,** and nor does a plugged one or a cut cross-link.
- In each step, a junction gains or loses exactly what its own vessels, links, roots and leaves move. It never holds less than nothing.
- A vessel that fails or is nicked empties into the junction above it. One that refills takes its water from one of its own ends.
- Each water-filled vessel and open link carries the whole flow that was worked out for it, unless that step's flows would overdraw a junction. Working out the flows is only tested.

**Air and plugs**

- By the formulas, a wider vessel passes water more easily and has a lower limit. Any vessel's limit is lower *beside air*, which is when an open cross-link joins one of its ends to an air-filled vessel. The sizes of the limits, and how much water a vessel holds, are only tested.
- Unless it's nicked, a vessel fails only if it began the step past its limit, and never while both of its ends are at ease. Past the limit, the formula gives it some chance of failing, and more strain never lowers that chance.
- **A vessel refills only with water from an end that began the step both at ease and joined to a root.** If both ends did, the water comes from the one that's less strained when this vessel's turn comes.
- It refills only once it has held air for 15 seconds on end.
- **A vessel is never plugged before it has held air for 60 seconds on end,** and one that still has air then is plugged in the next step. **A plugged vessel stays plugged,** and holds nothing.

**Leaves**

- **A leaf's pores are closed whenever the strain on its supply is past its limit.** They're also closed while it lies fallen.
- A leaf that starts a step closed breathes nothing in it. It may still breathe in the step in which it closes.
- **A leaf is dead just when it has lain fallen for 60 seconds on end. A dead leaf never buds or breathes.**
- The tree dies in the step in which its last leaf does, and that time never changes.

**Tools and planting**

- Cut links can only cut links, Add links can only add them, and Nick can only let air in or cut links. The other tools change no vessel or link. Cutting or adding them all reaches every link and no vessel.
- No tool refills a vessel, or hurries or delays the 15 and 60 seconds above. No step cuts or adds a link. Neither one moves or widens a vessel, or changes a leaf's limit.
- **A tree that someone has worked on is never replaced without a yes.** The proved part is that N, starting over and making way each need a yes, or a check that found no work. Keeping track of the work, and that nothing else replaces the tree, are only tested.
- Starting over makes the same tree afresh at 0:00, in the weather that the page remembers, and doesn't change which tree is next. That it remembers the right weather, that it pauses, and that two runs which are set up alike agree are only tested.
- A tree is due to make way just when it has been dead for 30 seconds, or is at least 15 minutes old with more than half of its leaves dead. That the next is then planted, and only while Seasons is ticked, is only tested.

**The dials**

- **A dial whose box is unticked holds exactly what it reads.** Planting leaves both dials reading exactly the weather that the page remembers for that tree. For the weather that the page opens in, those two rules are **checked at run time**.
- Moving a dial onto its notch never changes its reading. That the notch is the nearest one, and that the page prints that reading, are only tested.

**The panel**

- The three amounts in the accounts add up, none is negative, and each is within a tenth of a liter of the ledger's.
- The counts of plugged vessels and dead leaves are right. The carrying power lost is 100% just when no living leaf is joined to a root. Any other percentage, the other figures and the lens are only tested.
- The story of death is chosen just when the tree is dead. Until then, a story of a severed tree is chosen just when no living leaf is joined to a root, even in rain.
- When the dryness at the roots is over 25%, the tree never gets the story of a thriving day or a restful night, and only then does it get one of dry soil.
- A tree with a plug or a dead leaf never gets a story that's meant for an unscarred one. A severed tree isn't told how air clears once plugs are found to block every route. Finding that out, choosing among the other stories, and the stories' words are only tested.

A tree in which nothing moved, failed or refilled would keep all of those rules. So these are **only tested**:

- A new tree has no air, plugs or fallen leaves, and by day in moist soil its leaves' routes come from the roots.
- The flows balance, wide vessels carry more and fail first, and a failure throws its load onto the rest.
- Vessels do fail past their limits, sooner beside air, and do refill when they may, at the intended rates.
- **A short drought is survived, a long one leaves scars, and a worse one kills.** But for plugs, soaked soil in the dark would refill every vessel, even if all were empty and every link is cut.
- The carrying power agrees with a slow model on small trees, and with the ticket's figures on the first one. It's measured once a second, after each use of a tool, and at a pause.
- Closing pores spare the vessels, and cross-links let more air in but keep more leaves fed.
- A rub at once changes each patch of soil as a tap at its nearest point would, and leaves the soil out of its reach alone. Each tool does just the same along a path, however many moves it comes in.
- Shade, rain, the soil, the seasons, withering, the story and the tracing of routes.
- The page. Its figures, accounts, chart and lens are compared with a twin of its tree that the test grows. The tools, dials, boxes and keys are each tried for their effect, and each tool by both the mouse and the keys. The tree outlives the loss of the GPU, even while it's paused or hidden.
- Answering R's or N's question uses no tool and works no control. That's tried by mouse, finger and key, over the picture and over a phone's toolbar.
- The picture. Tests on a software GPU look for water, air, plugs, strain, links, bark, green, shut, withered and fallen leaves, dead twigs, vapor, flashes, rain, the sun, the moon and the soil. Its frame rate on a real GPU hasn't been measured.

## What the brief left open

- Strain is the water that a junction is short of. There's no gravity. The soil is bottomless, since the students are the ones who dry it.
- A tree has breathed for 11 seconds before 0:00, unharmed, in soil that's no drier than 25%. So its accounts start with some liters breathed out, and drier soil starts by drawing water back.
- A vessel that's past its limit fails by chance, and sooner the further past it is, up to 1 MPa past.
- Air-filled vessels refill by chance, from the roots up. Real trees mostly grow new vessels instead. A fallen leaf that gets water in time grows back.
- The panel counts the leaves that the strain has shut, and not those that are only closed for the night.
- Plugs are pink, and hatched up close. A dead leaf's twig ends in a pale, forked snag, and one that may yet bud is smooth. If the lens is on a leaf when it dies, it says "Dead twig" and "will never bud".
- When the dryness at the roots is over 25% and nothing more pressing is going on, the story calls the soil dry. At night it says that the pores are closed, but dry soil keeps the wood strained.
- One plug or one dead leaf makes a tree scarred. The story says so whenever nothing more pressing is going on, even at night, and the stories of shut and cut-off leaves go by the living ones.
- A tree that's 15 minutes old and mostly dead doesn't wait out the 30 seconds if it has just died.
- After starting over, the lens stays on the trunk until something is next pointed at, even if the mouse was resting on the tree.
- A pause stops a dead tree's 30 seconds, and an old one's 15 minutes. If they're already up, ticking Seasons plants the next tree even during a pause, as N would.
- The tools for the wood get finer as you zoom in, so two runs need the same zoom for a path to cut or add the same links.
- A rub by the keys lasts while Shift is down. It also goes on if the next Shift and arrow carries straight on from it, as with Sticky Keys. Changing tools in the middle of a rub begins another.
- A tool counts as used even if it touched nothing. The tree goes on living while the page asks about a new one or starting over, unless it was paused, but a rub that was under way ends.
- Time and the rates of flow are sped up, so the liters aren't a real tree's.

## The code

It's all in site/src. Start with world.stet, which steps everything 20 times a second. limbs.stet and anatomy.stet grow the tree. flow.stet and network.stet solve for the flows in floating point, and hand them to the ledger as a plan. rub.stet measures a rub's path for the soil. power.stet uses the same solver to measure the carrying power. draw/ has the shaders, and page/ the controls and the loop.

The page uses Stet's look, icons, dialog, shortcuts, tooltips, gestures and zoom buttons. It leaves out `Zoomable` itself, which scales finished markup, since the canvas is drawn afresh at each zoom and a drag may be a tool's.
