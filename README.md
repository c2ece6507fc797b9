# Threads of Water

A tree, cut open to show how drought harms it from within. Sunlit leaves pull beads of water up about 4,000 linked vessels. As the soil dries, strained vessels turn amber and red, air breaks into them, and their load shifts to their neighbors. Leaves shut their pores, and wither if every route to them is broken. A short drought is survived, a long one leaves scars, and a worse one kills. Left alone, days and droughts come and go, and a tree that's dead, or old and mostly dead, is followed by a new one.

    stet run     # serves it at http://127.0.0.1:8080, for a browser that has WebGPU
    stet prove   # proves the rules
    stet test    # runs the tests, some of them in Chromium

- **Dry the soil** with the Drought dial, or rub it dry or wet. A rub works along its whole path, however quick it is.
- **Move the sun** by dragging it, or with its dial.
- **Cut or add cross-links** by rubbing the wood. They give water a way round a failure, but they let air spread too.
- **Nick** some vessels to let air in, and watch the load move.
- **Point** at a vessel or a leaf to see it in the lens, with its strain and its limit. An air-filled vessel gives only its width and "full of air", and a plugged one its width and "plugged for good". Pointing at a leaf lights the routes that feed it. Scroll or pinch to zoom.
- **Plant a new tree** with N or its button. It asks first if any tool but Look has been used on this one, and "Cut them all" and "Add them all" count. The dials, the sun, pausing and zooming don't. A reload asks nothing and saves nothing.
- **Start over** with R or its button, to run the same tree again.

The chart's ends give the time since planting, which stands still during a pause. It starts a minute wide, widens to three, and then keeps the last three. The four shares run from 0 to 100%, and the top is 1,100 mL/s or more for the breath.

Without a mouse, Tab to the picture. The arrows point, Shift and an arrow rubs, Enter or Space taps, and +, - and 0 zoom.

"Things to try" has experiments for a class, and the keys.

## Starting over

- It plants this same tree afresh, with the vessels, cross-links and leaves that it began with, whether it's living or dead, paused or playing. **It never gives the next tree,** and N afterward plants the one that it would have before.
- The dials, Seasons, Days, the place in the seasons and the soil go back to how they were when this tree was first planted. So do the figures, the accounts, the chart and the lens. The zoom and the tool in hand stay.
- The page then waits, paused at 0:00. **Two runs that are set up alike during that pause, and then left alone, give the same figures at the same times since planting.**
- It asks first if the tree has been worked on, as N does, since that work would be lost. The fresh tree counts as untouched.

## Lasting harm

These clocks stand still during a pause.

- **Plugs.** A vessel that has held air for 60 seconds on end is plugged for good. It holds and carries nothing, and no longer counts as air, in the figures or in its neighbors' limits. A nick leaves it plugged, and links beside it can still be cut and added.
- **Dieback.** A leaf that has lain fallen for 60 seconds on end is dead, and never buds again. It still counts among the "shut by strain or fallen".
- **Death.** When every leaf is dead, so is the tree, and from then on the story gives the time at which it died. Its wood keeps to the same rules. Until then, the severed story goes by the living leaves.
- **Carrying power lost** imagines every root at no strain and every living leaf's supply at 1 MPa. It compares the steady flow with what would pass if every vessel were full and every leaf alive, with the cross-links as they are. It's rounded to the nearest percent, but reads 100% only when no living leaf is joined to a root.
- **Left alone.** Once a tree has been dead for 30 seconds, and while Seasons is ticked, the next one is planted as N would plant it. The same goes for a tree that's 15 minutes old, once more than half of its leaves are dead. A tree that someone has worked on stays.

## The rules

All of the water is in one ledger of whole nanoliters, [sap.stet](site/src/sap.stet), which no other module can write. These are **proved** of it, whatever the weather or a person does:

- **Water taken from the soil equals water in the tree plus water breathed out.** What the tree starts with counts as taken, and what very dry soil draws back is subtracted.
- **An air-filled vessel carries nothing,** and nor does a plugged one or a cut cross-link.
- **A leaf's pores are closed whenever the strain on its supply is past its limit.** A leaf that starts a step closed breathes nothing in it.
- No junction ever holds less than nothing. If a step's flows would leave none short, each pipe that's full of water carries its flow in full. Working out those flows is only tested.

These are **proved** of the step that the page runs, and of the tools. [rules.stet](site/src/rules.stet) defines their terms.

- In each step, the water at a junction changes by exactly what its own vessels, links, roots and leaves are recorded as moving. That includes the water inside a vessel, all of which goes into the junction above when it fails, and comes from one of its own ends when it refills. A nick, which comes between steps, empties a vessel in the same way.
- Unless it's nicked, a vessel fails only if it began the step past its limit. That limit is its lower one just when an open cross-link joins one of its ends to an air-filled vessel.
- **A vessel refills only with water from an end that began the step both at ease and joined to a root.** At ease is under 0.5 MPa, and joined is by an unbroken chain of water-filled vessels and open cross-links. No tool refills one.
- If both ends qualify, the water comes from the less strained one. Vessels take turns within a step, so those strains are as the earlier failures and refills have left them.
- It refills only once its bubble's clock has reached 15 seconds. The clock starts over when air gets in, by a failure or a nick. It then counts each step, and no tool moves it. That the page takes 20 steps a second is only tested.
- **A vessel is never plugged before that clock has reached 60 seconds,** and one that still has air then is plugged in the next step. **A plugged vessel stays plugged,** and holds and carries nothing.
- A vessel that's at ease at both ends never fails by itself.
- A leaf that has fallen has its pores closed, and so breathes nothing from the next step on, until it buds.
- **A leaf is dead just when it has lain fallen for 60 seconds,** by a clock that starts over when it falls and that no tool moves. **A dead leaf never buds or breathes.**
- The tree dies in the step in which its last leaf does, and that time never changes.
- A step never cuts or adds a cross-link. Neither a step nor a tool moves or widens a vessel, or changes a leaf's limit.
- Cut links can only cut links, Add links can only add them, Nick can only let air in or cut links, and the other tools change no vessel or link. Cutting or adding them all reaches every link and no vessel. Which ones a stroke touches, and that each button calls the right tool, is only tested.

These are **proved** of the formulas and the figures:

- The formulas give a wider vessel more conductance and a lower limit, and give any vessel a lower limit beside air. The chance of failing is zero up to the limit and above zero past it, and never falls as the strain grows. The sizes of the limits and of the vessels' volumes are only tested.
- The three amounts in the report that the panel shows add up, none is negative, and each is within a tenth of a liter of the ledger's. Printing them is only tested.
- The report counts the plugged vessels and the dead leaves, and gives 100% of the carrying power as lost just when no living leaf is joined to a root. Any other percentage is only tested.
- The story of death is chosen just when the tree is dead. Until then, a story of a severed tree is chosen just when no living leaf is joined to a root, even in rain.
- A tree with a plug or a dead leaf never gets a story that's meant for an unscarred one. A severed tree isn't told how air clears if the report says that plugs block every route. Finding that out, and the stories' words, are only tested.

**A tree that someone has worked on is never replaced without a yes,** by N, by starting over, or by making way. It's **proved** that no part of the page orders a planting unless it has had a yes, or has checked the record of work and found none. Keeping that record, and the question's keys and buttons, are only tested.

It's **proved** that an order to start over gives the same tree at 0:00, made afresh from its seed and the weather that the page remembers, and doesn't change which tree is next. That R and its button give that order, that the right weather is remembered, and the pause are only tested. So is that two runs which are set up alike give the same figures, which is tried at three frame rates.

It's **proved** that a tree is due to make way just when it has been dead for 30 seconds, or is 15 minutes old with more than half of its leaves dead. That the page then plants the next, and only while Seasons is ticked, is only tested.

The proofs say nothing of a call that panics. The ledger **checks at run time** that a new tree's parts fit together, and a test plants many.

A tree in which nothing moved, failed or refilled would keep all of those rules, so that it acts as it should is **only tested**:

- The flows balance, wide vessels carry more and fail first, and a failure throws its load onto the rest.
- Vessels do fail past their limits and do refill when they may, at the intended rates.
- **A short drought is survived, a long one leaves scars, and a worse one kills.** But for plugs, soaked soil in the dark would refill every vessel, even if all were empty and every link is cut.
- The carrying power agrees with a slow model on small trees, and with the ticket's figures on the first one. It's measured once a second, after each use of a tool, and at a pause.
- Closing pores spare the vessels, and cross-links let more air in but keep more leaves fed.
- A rub changes each patch of soil at least as much as a tap anywhere on its path would, and leaves the soil out of its reach alone.
- Shade, rain, the soil, the seasons, withering, the story and the tracing of routes.
- The page. Its figures, accounts, chart and lens are compared with a twin of its tree that the test grows. The tools, dials, boxes and keys are each tried for their effect, and each tool by both the mouse and the keys. The tree outlives the loss of the GPU, even while it's paused or hidden.
- The picture. Tests on a software GPU look for water, air, plugs, strain, links, bark, green, shut, withered and fallen leaves, dead twigs, vapor, flashes, rain, the sun, the moon and the soil. Its frame rate on a real GPU hasn't been measured.

## What the brief left open

- Strain is the water that a junction is short of. There's no gravity. The soil is bottomless, since the students are the ones who dry it.
- A vessel that's past its limit fails by chance, and sooner the further past it is, up to 1 MPa past.
- Air-filled vessels refill by chance, from the roots up. Real trees mostly grow new vessels instead. A fallen leaf that gets water in time grows back.
- The panel counts the leaves that the strain has shut, and not those that are only closed for the night.
- Plugs are pink, and hatched up close. A dead leaf's twig ends in a pale, forked snag, and one that may yet bud is smooth. If the lens is on a leaf when it dies, it says "Dead twig" and "will never bud".
- One plug or one dead leaf makes a tree scarred. The story says so whenever nothing more pressing is going on, even at night, and the stories of shut and cut-off leaves go by the living ones.
- A tree that's 15 minutes old and mostly dead doesn't wait out the 30 seconds if it has just died.
- After starting over, the lens stays on the trunk until something is next pointed at, even if the mouse was resting on the tree.
- A pause stops a dead tree's 30 seconds, and an old one's 15 minutes. If they're already up, ticking Seasons plants the next tree even during a pause, as N would.
- A tool counts as used even if it touched nothing. The tree goes on living while the page asks about a new one or starting over, unless it was paused, but a rub that was under way ends.
- Time and the rates of flow are sped up, so the liters aren't a real tree's.

## The code

It's all in site/src. Start with world.stet, which steps everything 20 times a second. limbs.stet and anatomy.stet grow the tree. flow.stet and network.stet solve for the flows in floating point, and hand them to the ledger as a plan. power.stet uses the same solver to measure the carrying power. draw/ has the shaders, and page/ the controls and the loop.

The page uses Stet's look, icons, dialog, shortcuts, tooltips, gestures and zoom buttons. It leaves out `Zoomable` itself, which scales finished markup, since the canvas is drawn afresh at each zoom and a drag may be a tool's.
