# Rolling Up the Lawn

This is a snowy yard, seen from above, for anyone who misses winter. You push a snowball around, and it peels the snow off the lawn and keeps it as a spiral, with every leaf, pebble and splash of paint wound in where it was met. You can slice the ball to see its whole journey, stack it into a snowman, or let it thaw into rings on the grass.

It's a web page with no server of its own, and it needs a browser that has WebGPU, such as a recent Chrome. Any other browser shows "This page needs WebGPU." So far it has only been run in Chromium, on a GPU that's drawn in software.

## Run it

With Stet and Node 22.15 or later installed, run this in the project's folder, and open http://127.0.0.1:8080.

    stet run

## A first visit

The page opens on a white lawn inside a hedge, where two children are already rolling balls of their own. They like to roll through paint, so these steps keep to the bottom hedge, where they seldom go. If you leave the yard alone for long, it thaws by itself, and a reload gives you a new one.

1. **Pour the first paint.** Press 1, or the pink drop in the toolbar. Drag along the bottom edge of the lawn, just inside the hedge, from a quarter of the way across to the middle. You'll see a pink stripe in the snow.
2. **Pour the second.** Press 3, or the yellow drop, and drag on from the middle to three quarters of the way across. The stripe goes on in yellow.
3. **Roll through them.** Press R, or the hand. Press on the left end of the pink, and drag slowly to the right end of the yellow. A ball forms, follows the pointer, takes on each color and leaves a widening green track. When it gets there, drag it up into the open lawn, so that its rings will have room, and let go.
4. **Slice the ball.** Tap it. The yard slides aside, and a large plate shows a spiral that's pink at the core, then yellow, and then white, with anything else that the ball met on its way up. Point at the spiral, and a gold thread leads to the place where that snow lay. Press Escape, or Close, when you're done.
5. **Thaw it.** Press T, or the sun. The lawn turns green, and the ball shrinks in a puddle. In about half a minute it's gone, and has left a yellow ring around a pink one. What it picked up last lies farthest out, and the children's balls leave rings of their own.

If you watch on, crocuses come up along the rings, the wind sweeps the leaves back into drifts, and it snows again at dusk. With nobody playing, a year takes about three minutes.

## What is proved, and what is only tested

`stet prove` proves the claims, for every input. `stet test` runs the tests, which takes a quarter of an hour if the GPU is drawn in software.

The three rules of SPEC.md are proved:

1. **Snow on the lawn, snow in the balls and meltwater always add up to what fell.** That counts balls that are carried or stacked.
2. **A cell sticks only if it's damp enough.** A cell that a ball tries to peel sticks exactly when it has snow and is at least 50% damp, and all that was on it then becomes the ball's outermost layer. Packing and rolling leave every drier cell as it was. Which cells a ball rolls over is only tested.
3. **Melting releases things in the reverse of the order they were gathered.** It takes off a ball's outermost layer, and drops that layer's things last first. A thing that's put on a ball, or moved on it, counts as its latest find. That they land in rings is only tested.

### What else is proved

- Meltwater and what fell never go down, and a snowfall never makes a cell stick that didn't before.
- The tally's whole kilograms add up too, and each is less than a kilogram from the truth. The melted and fallen figures never go down. While nothing melts, the melted figure stands still, and only gathering snow moves the rolled one. In a thaw, the rolled figure can flicker by a kilogram to keep the sum exact.
- No leaf, pebble or other thing is ever lost or copied, even while it's carried or worn. Once the yard is laid out, only scattering adds any, one at a time until there are 2,000. Snowing, dampening, dyeing and melting the lawn move none of them.
- Each ball in the yard has a spiral of its own, and each spiral that holds anything has a ball. So nothing is counted as rolled up in a ball that isn't there.
- Only peeling, dressing and melting change a ball's layers. While it's cold, a ball loses only what's taken off it by hand or by Undo. Only a thaw ends the cold.
- A ball wears twelve things at most. Peeling a cell winds them all in, and neither the hand nor Undo can take out anything that's wound in.
- Every stacked ball rests on exactly one heavier ball, which no other rests on, and no snowman has more than three. A ball is refused a place on top only if it's too heavy or would be the fourth, and can be lifted unless another rests on it.
- A ball that's carried, in a snowman or at rest peels nothing. A ball with another on top of it neither melts nor drops anything. Only the Roll tool takes hold of a ball to push it.
- If no time has passed since a carry began, Undo puts what was carried just where it was, on the lawn or on its ball.
- Undo itself moves no snow, changes no figure of the tally, and leaves at rest any ball that it moves. A refused Undo moves nothing. After one that works, there's nothing to undo. These proofs cover only the instant of the Undo.

The compiler also checks that, anywhere on the page, only the weather adds, dampens or melts the lawn's snow, only the thaw melts a ball, only the wind blows a thing from cell to cell, and only the player picks a thing up or takes it off a ball. It's proved that the ledger, which holds all of the snow and things, has no other way to do those jobs.

The proofs stop at the bookkeeping. Apart from where and how Undo puts a load back, they say nothing of places, speeds or the picture, and they don't rule out a panic, except in working out the kilograms. Two things are checked at run time. Each cell, thing or layer that's changed has to exist, and the hand may ask only for what the rules allow, such as a lighter ball on top.

### What is only tested

Every other rule in this file is only tested, and so is the first visit. That includes these:

- **Rolling.** The tests check how balls shove each other, and that they stay on the lawn. They check that a snowfall turns older snow to powder, that the sun dampens it, and that in the shade only a few cells are damp enough, which is how powder "barely clings" without bending the second rule.
- **Thawing.** They check that a whole thaw melts every ball and that the cold comes back, and where the rings and a snowman's bands lie.
- **Slicing.** They check that a slice shows each thing where it was met, that pointing at it leads to that part of the track, and what one tap or two will do.
- **Building.** They check what a press takes, where a load lands or is worn, that a snowman stays where it is, and that other balls give way.
- **Undo.** They check how long a carry can be undone, and that Undo fetches the right thing from among others that look the same. They check that a head goes back to where its snowman now stands, that the balls end up clear of each other, and that the pointer and the children let go, so that no ball is set rolling afterward.
- **The page.** They check the tools, the keys, the hints, the children, the wind, four years with nobody playing, and that every ball can be seen and taken. In a real browser, they read the page's words and figures, and look in its picture for the snow, track, balls, things, paint, children, snowmen, landing ring, slice, rings, flowers, flakes and lamps.

## The rules

### The controls

| To | Use the pointer | Or the keys |
|-|-|-|
| Roll a ball | Drag on sunny snow, or drag any ball. The blue shadows are powder, which barely clings. | Press R, and use the arrows. N starts another ball. |
| Build a snowman | Choose Build, and drag a ball onto a heavier one. Drag things onto it to dress it. | Press B, and use the arrows. Letting go of the last arrow puts the load down. |
| Take back the last carry | Press Undo. | Press Z. |
| Slice a ball | Tap a ball, or the plate in the corner. | C slices the ball that's on the plate, and Escape closes it. |
| Choose a place or a ball | Move there. | Hold Shift with the arrows. The plate shows the ball that's under the mitten. |
| Pour paint | Choose a drop, and drag. | Press 1 to 5. |
| Scatter things | Choose Scatter, and drag. | Press L. |
| Change the weather | Press Snow or Thaw. | Press S or T. |

The letter keys work only while Shift is up. Scatter's handfuls go round: maple leaves, pebbles, birch leaves, berries, fir cones, twigs and carrots. The yard holds 2,000 things. Unless you ask for it, the thaw waits until half a minute after you last played, or moved the pointer over an open slice.

A tap with Roll or Build slices a ball and moves nothing. A second tap in the same place, within half a second of one that opened a slice, leaves it open and does nothing more. That goes for the Slice button too.

### The view

With the slice closed, the whole lawn lies between the signs and the toolbar, in any window from 320 by 568 or 568 by 320 up. Neither they nor the plate cover any ball's middle. The plate shrinks away from a ball that comes near, at most to a button beside the lawn, and grows back when the ball has gone.

A snowman is drawn upright from its foot, over the hedge, the trees and the plate, and each of its balls can be tapped. If it would reach under the signs or the toolbar, the view draws back. It does that at once as far as the head's middle, and the rest of the way once the hand has let go.

### Snowmen

**Carrying.** A drag with Build carries one ball or one thing, and letting go or changing tool puts it down. While the arrows cancel each other, the hand stands still and keeps its load. A press takes a worn thing before a ball, and a ball before a thing on the lawn. A near miss counts only if the press hits nothing. A carried ball peels and shoves nothing, but counts as rolled and melts in a thaw. A ring and the hint show where it will land. The reason for a refusal, by Build or by Undo, stays in the hint until the next press or command.

**Stacking.** Only a lone ball or a snowman's top one can be lifted. It's over another ball if the hand is, or if the two would overlap. It then goes on top if it's lighter, to the gram, than the top ball there and makes no more than three. Otherwise it lands on clear lawn to one side of their foot. A child lets go of a ball that's lifted or built on.

**Standing.** Nothing rolls or shoves a snowman. Lone balls give way to all of its figure, so none is lost behind it. The exception is a bottom ball whose upper balls have melted or been lifted. That stays at its foot until it's pushed, carried or knocked, and Undo returns it there. Where such balls or snowmen overlap, the smaller ball is in front.

**Dressing.** A thing that's let go on a ball is worn where it was put, up to twelve, and one more falls beside it. A twig points outward, a carrot points sideways, and a pot has its mouth to the ball. Moving a worn thing puts it on anew. Worn things are their ball's latest finds, in its slice and caption too. A dressed ball slides without turning until it gathers snow, which winds them in, even if it was only shoved by a child's ball.

### Melting

A ball melts from the outside, and drops what it gathered in rings, with the latest finds outermost and each thing on its own layer's color. Where the hedge cuts a ring off, its share goes to the rest of that ring. A melting ball can still be pushed or carried. It leaves each ring around the place where it then was, so its rings can cross.

A snowman melts from the top down, and all of its rings lie around its foot. Each higher ball has a band outside that of the ball beneath, as wide as its rings would be if it melted alone.

Dye isn't conserved. It drains away with the lawn's snow, and new snow washes out the rings' colors. Things lie on top of the snow however much falls.

### Undo

Undo takes back the last carry, with any tool and in any season. A carry is a drag with Build that picked something up, even if that was then refused. There's one step and no redo. Nothing else is taken back, so tracks, paint and gathered snow stay. Undo counts as play.

**A ball** returns to its place on the lawn, or onto the ball that it rested on, wherever that now is. It keeps its weight and what it wears. One that has grown too large for its place lands just inside the hedge, or on the nearest clear lawn if a snowman is now in its way.

**Other balls make room.** A lone ball in its way moves just clear and stops, as does any in that one's way, and none of them gathers anything. One that's about to roll into it stops too. A child lets go of such a ball. There are two gaps in this. A ball that's still being pushed, or that glances off something, can knock the one that went back. And if the lawn has no room for a ball that's in the way, as when two are each about four meters across, they shove each other and can gather snow.

**A thing** returns to its place in its pile, or is put on anew at the same spot of the ball that wore it. That spot turns with the ball, and if it has rolled underneath, the thing shows right above it. A thing comes back even from where a thaw dropped it or the wind blew it.

**During a drag,** what's in the hand goes back, and the rest of that drag carries nothing. A press with Build that began on something, and hasn't moved yet, takes what's under it after the Undo. One that began on nothing takes nothing. With Roll, the pointer lets go of a ball that Undo moves or sets free, while the arrows roll it on from there.

**Undo does nothing** in these cases. The hint then says why, and whatever is in the hand stays there.

- There's nothing to undo once the ball that was carried, or that the load came off, has melted away.
- A thing that has been wound into a ball stays there, and can be undone only once it has melted out. Any rolling ball can wind it in, a child's too, even the moment that it's let go.
- A ball doesn't go back on one that's no longer heavier, as after it has been rolled. It can go back later, if that one has grown too.

### Limits

- Nothing is saved, so a reload loses the yard.
- The thread from a slice ends in the middle of the track, where the ball was. A thing may have lain up to half a track's width from there.
- Rings aren't scaled to fit the lawn, and one that's too wide goes to the farthest corner. From the middle of the lawn, that takes a lone ball over three and a half meters across. The bands of a very large snowman get there sooner.
- Things rest on whole cells, so two that were met close together can swap order in the rings by about a cell, which is 5 cm.
- The trees may hide a ball, and the plate or a snowman may hide things that lie on the lawn.
- A snowman may hide part of another, or of what's left of one. Behind a ball of nearly its own size, only a ball's rim shows.
- A long caption may not fit in a window of 568 by 320.

## The code

It's all in site/src, and reads best in this order.

| Part | Where it is |
|-|-|
| The bookkeeping | rules/ledger.stet keeps every gram of snow and every thing in one `Ledger`, whose fields no other module can write. Most of the claims are there. |
| The yard | world.stet moves everything, in cells, and needs no GPU. ball.stet rolls a ball, thaw.stet melts it, and snowman.stet says where it is and where it's drawn. |
| Building | target.stet says what Build picks up, and building.stet where that lands. |
| Undo | `World.undo` does it. In undo/, origin.stet records where a load came from, and room.stet moves other balls aside. promises.stet and round_trips.stet are only there to be proved. |
| The player | session.stet takes the page's requests. pointer.stet tells taps from drags, steering.stet follows the arrows, and hand.stet uses the tools. |
| The window | layout.stet shares it between the yard and the plate, in pixels. camera.stet fits the view, and panels.stet has the room that style.css takes. |
| The page | app.stet runs it, readout.stet has its words, and draw/scene.stet draws a frame from the ground up. There are no images, since shaders make every shape. |

Each .tests file is named for its subject, and Undo's are in undo/. Five of them hold only helpers. lawns.tests makes plain lawns, world.tests sets up a `World`, and session.tests sets up a visit and plays in it. player.tests drives the real page for app.tests, by places on the lawn, and colors.tests names what it sees.

The page uses Stet's look, icons, tooltips and shortcuts. It leaves out toasts, since a hint lasts as long as its cause and not for a set time. It leaves out dialog and extra/panes, since an open slice shares one canvas with the yard, which stays in play. It leaves out extra/zoomable and extra/gestures, since the whole yard is always in view and a drag pushes a ball.
