# Rolling Up the Lawn

A snowy yard seen from above, drawn in the browser by WebGPU. Snowballs peel the snow off the lawn cell by cell and keep it as a spiral, with every leaf, pebble and splash of paint wound in where it was met. In the thaw they shrink from the outside, and drop it all in rings on the grass. Until then you can stack them into snowmen, and dress those in whatever is lying about. Crocuses come up along the rings, the wind sweeps the leaves back into drifts, and it snows again at dusk. Two children roll balls of their own, and if you only watch, a year takes about three minutes.

    stet run     # serves it at http://127.0.0.1:8080
    stet test    # runs the tests, some of which take minutes on a GPU that's drawn in software
    stet prove   # proves the claims

## What you can do

| To | Use the pointer | Or the keys |
|-|-|-|
| Roll a ball | Drag on sunny snow, or drag any ball. The blue shadows are powder, which barely clings. | R and the arrows. N starts another ball. |
| Build a snowman | Choose Build, and drag a ball onto a heavier one. Drag things onto it to dress it. | B and the arrows. Letting go of the last arrow puts it down. |
| Take back the last carry | Press Undo. | Z |
| Slice a ball | Tap a ball, or the plate in the corner. Point at the spiral to see where that snow lay. | C slices the ball that's on the plate, and Escape closes it. |
| Choose a place or a ball | Move there. | Hold Shift with the arrows. The plate shows the ball that's under the mitten. |
| Pour paint | Choose a drop, and drag. | 1 to 5 |
| Scatter things | Choose Scatter, and drag. The handfuls go round: maple leaves, pebbles, birch leaves, berries, fir cones, twigs and carrots. The yard holds 2,000 things. | L |
| Change the weather | Press Snow or Thaw. Otherwise the thaw waits until half a minute after you last played, or moved the pointer over an open slice. | S and T |

A second click or tap in the same place, within half a second of one that opened a slice, leaves it open and does nothing more. That goes for the Slice button too.

With the slice closed, the whole lawn lies between the signs and the toolbar, in any window from 320 by 568 or 568 by 320 up. The plate in the corner shrinks away from any ball that comes near, at most to a button beside the lawn, and grows back when the ball has gone.

## Snowmen

**Carrying.** A drag with Build carries one ball or one thing, and letting go or changing tool puts it down. While the arrows cancel each other, the hand stands still and keeps its load. A press takes a worn thing before a ball, and a ball before a thing on the lawn. A near miss counts only if the press hits nothing. A carried ball peels and shoves nothing, but counts as rolled and melts in a thaw. A ring and the hint show where it will land. The reason for a refusal stays in the hint until the next press or command.

**Stacking.** Only a lone ball or a snowman's top one can be lifted. It's over another ball if the hand is, or if the two would overlap. It then goes on top if it's lighter, to the gram, than the top ball there and makes no more than three, and otherwise lands on clear lawn to one side of their foot. Nothing rolls or shoves a snowman, and a child lets go of a ball that's lifted or built on. A tap with Roll or Build slices a ball and moves nothing.

**Seeing it.** A snowman is drawn upright from its foot, over the hedge, the trees and the plate. Lone balls give way to all of that figure, so none is lost behind it. A bottom ball whose upper balls have melted or been lifted doesn't: it stays at its foot until it's pushed, carried or knocked, and Undo returns it there. Where such balls or snowmen overlap, the smaller ball is in front. If one would reach under the signs or the toolbar, the view draws back: at once as far as its head's middle, and the rest of the way once the hand has let go.

**Dressing.** A thing that's let go on a ball is worn where it was put, up to twelve, and one more falls beside it. A twig points outward, a carrot points sideways, and a pot has its mouth to the ball. Moving a worn thing puts it on anew. Worn things are their ball's latest finds, in its slice and caption too. A dressed ball slides without turning until it gathers snow, which winds them in for good.

**Melting.** A snowman melts from the top down, and a ball loses nothing to the thaw while another rests on it. All of the rings lie around its foot. Each higher ball has a band outside that of the ball beneath, as wide as its rings would be if it melted alone.

## Undo

Undo takes back the last carry, with any tool and in any season. A carry is a drag with Build that picked something up, even if that was then refused. There's one step and no redo. Nothing else is taken back, so tracks, paint and gathered snow stay. Undo counts as play, and whenever it does nothing the hint says why.

**Where things go.** A ball returns to its place on the lawn, or onto the ball that it rested on, wherever that now is. It keeps its weight and what it wears. One that has grown too large for its place lands just inside the hedge, or on the nearest clear lawn if a snowman is now in its way. A lone ball in its way moves just clear and stops, as does any in that one's way, and none of them gathers anything. One that's about to roll into it stops too. A child lets go of such a ball. A thing returns to its place in its pile, or is put on anew at the same spot of the ball that wore it. That spot turns with the ball, and if it has rolled underneath, the thing shows right above it. A thing comes back even from where a thaw dropped it or the wind blew it.

**During a drag.** What's in the hand goes back, and the rest of that drag carries nothing. A press with Build that began on something, and hasn't moved yet, takes what's under it after the Undo. One that began on nothing takes nothing. With Roll, the pointer lets go of a ball that Undo moves or sets free, while the arrows roll it on from there.

**When it does nothing.** There's nothing to undo once the ball that was carried, or that the load came off, has melted away. Nor does Undo break a rule of snowmen: a thing that has been wound in stays there, even if a rolling ball took it the moment it was let go, and a ball doesn't go back on one that's no longer heavier. Such a carry can still be undone later, as when the thing has melted out. Whatever is in the hand stays there, and the hint keeps the reason until the next press or command.

## Limits

- In a thaw, the rolled figure flickers by a kilogram, so that the sum is exact and every figure is within a kilogram.
- A melting ball can still be pushed or carried. It leaves each ring around the place where it then was, so its rings can cross.
- The thread from a slice ends in the middle of the track, where the ball was. A thing may have lain up to half a track's width from there.
- Rings aren't scaled to fit the lawn, and one that's too wide goes to the farthest corner. From the middle of the lawn, that takes a lone ball over three and a half meters across. The bands of a very large snowman get there sooner.
- Things rest on whole cells, so two that were met close together can swap order in the rings by about a cell, which is 5 cm.
- Undo needs some room. If the lawn has none for a ball that's in the way, as when two are each about four meters across, they shove each other and can gather snow.
- The trees may hide a ball, and the plate may hide things that lie on the lawn.
- A snowman may hide things that lie on the lawn behind it, or part of another snowman or of what's left of one. Behind a ball of nearly its own size, only a ball's rim shows.
- A child's ball can wind in a thing before you can undo it, or shove a dressed ball so that it gathers snow.
- Rolling can make Undo refuse, by winding a thing in or making a head too heavy.
- The letter keys work only while Shift is up.
- A long caption may not fit in a window of 568 by 320.
- Nothing is saved, so a reload loses the yard.

## Its rules

Every gram of snow and every thing is kept in one `Ledger`, in site/src/rules. Other modules can't write its fields. These are **proved** of it, and of the `World` that holds it:

- Snow on the lawn, snow in the balls and meltwater always add up to what fell, counting balls that are carried or stacked. Meltwater and what fell never go down.
- The tally's whole kilograms add up too, and each is less than a kilogram from the truth. The melted and fallen figures never go down. While nothing melts, the melted figure stands still, and only gathering snow moves the rolled one. In a thaw, the rolled figure can waver by a kilogram to keep the sum exact.
- A cell that a ball tries to peel sticks exactly when it has snow and is at least 50% damp. All that was on it then becomes the ball's outermost layer. Packing and rolling leave every drier cell as it was, and a snowfall never makes a cell stick that didn't before.
- Melting takes off a ball's outermost layer and drops that layer's things last first, so things come out in the reverse of the order they were gathered. A thing that's put on a ball, or moved on it, counts as its latest find.
- Only peeling, dressing and melting change a ball's layers. While it's cold, a ball loses only what's taken off it by hand or by Undo. Only a thaw ends the cold.
- A ball wears twelve things at most. Peeling a cell winds them all in, and nothing that's wound in can be taken off.
- Every stacked ball rests on exactly one heavier ball, which no other rests on, and no snowman has more than three. The ledger refuses to stack a ball only if it's too heavy or would be the fourth, and to lift one only if another rests on it.
- A ball that's carried, in a snowman or at rest peels nothing. A ball with another on top of it neither melts nor drops anything.
- If no time has passed since a carry began, Undo puts what was carried just where it was, on the lawn or on its ball.
- Undo itself moves no snow, changes no figure of the tally, and takes out nothing that's wound in. Any ball that it moves is left at rest. A refused Undo moves nothing. After one that works, there's nothing to undo.
- No leaf, pebble or other thing is ever lost or copied, even while it's carried or worn. Once the yard is laid out, only scattering adds any, one at a time until there are 2,000. Snowing, dampening, dyeing and melting the lawn move none of them.
- Each ball in the yard has a spiral of its own in the ledger, and each spiral that holds anything has a ball. So nothing is counted as rolled up in a ball that isn't there.

The compiler also checks that, anywhere on the page, only the weather adds, dampens or melts the lawn's snow, only the thaw melts a ball, only the wind blows a thing from cell to cell, and only the player picks a thing up or takes it off a ball, by hand or by Undo. It's proved that the ledger has no other way to do those jobs, and that only the Roll tool takes hold of a ball to push it.

**The proofs of Undo cover one instant.** In real play, time passes before and after it, so even a quick Undo may not leave things as they were. A rolling ball can wind a thing in first. A ball that's still being pushed, or that glances off something, can knock the one that went back.

The proofs stop at the bookkeeping. Apart from where and how Undo puts a load back, they say nothing of places, speeds or the picture, and they don't rule out a panic, except in working out the kilograms. Two things are **checked at run time**: that each cell, thing or layer that's changed exists, and that the hand asks only for what the rules allow, such as a lighter ball on top. These are **only tested**:

- Which cells a ball rolls over, how balls shove each other, and that they stay on the lawn.
- That a snowfall turns older snow to powder, that the sun dampens it, and that in the shade only a few cells are damp enough. That's how powder "barely clings" without bending the rule.
- What a press with Build takes, which ball a load is over, where it lands or is worn, and the hints about that.
- That Undo leaves the balls clear of each other, and that the pointer and the children let go, so that no ball is set rolling or gathers snow afterward.
- That Z and the button ask for an Undo and do no more, what the rest of a drag does, and the hints.
- That a carry can be undone until the next one, but not once its ball has melted away. That Undo fetches the right thing from among others that look the same, and that a head goes back to where its snowman now stands.
- That a snowman stays where it is, down to its last ball, that other balls give way, and that each of its balls is in view and can be tapped.
- That a whole thaw melts every ball, that the cold comes back afterward, and that each ball of a snowman leaves its own band of rings.
- That what's released lands in rings, with the latest finds outermost and each thing on its own layer's color. Where the hedge cuts a ring off, its share goes to the rest of that ring.
- That a slice shows each thing where it was met, that pointing at it leads to that part of the track, that a tap doesn't move a resting ball, and that a double tap does no more than a single one.
- That the plate, the signs and the toolbar cover no ball's middle while the slice is closed, and that a press there takes the ball.
- The children, the wind, the tools, the keys, and four years with nobody playing.
- What the page shows. The tests in site/src/draw check where things are put. site/src/app.tests reads the page's words and figures, and looks in its picture for the snow, track, balls, things, paint, children, snowmen, landing ring, slice, rings, flowers, flakes and lamps. It has only been run on Chromium's software GPU.

Dye isn't conserved: it drains away with the lawn's snow, and new snow washes out the rings' colors. Things lie on top of the snow however much falls.

## The code

It's all in site/src. After rules/, read world.stet, which moves everything and needs no GPU, and then session.stet, which adds the player. snowman.stet has a snowman's figure, target.stet says what Build picks up, building.stet where it lands, and origin.stet where Undo sends it. round_trips.stet is only there to be proved. draw/scene.stet draws a frame from the ground up. There are no images, since shaders make every shape.

The page uses Stet's look, icons, tooltips and shortcuts. It leaves out toasts, since a hint lasts as long as its cause and not for a set time. It leaves out dialog and extra/panes, since an open slice shares one canvas with the yard, which stays in play. It leaves out extra/zoomable and extra/gestures, since the whole yard is always in view and a drag pushes a ball.
