# Rolling Up the Lawn

A snowy yard seen from above, drawn in the browser by WebGPU. Snowballs peel the snow off the lawn cell by cell and keep it as a spiral, with every leaf, pebble and splash of paint wound in where it was met. In the thaw they shrink from the outside, and drop it all in rings on the grass. Crocuses come up along the rings, the wind sweeps the leaves back into drifts, and it snows again at dusk. Two children roll balls of their own, and if you only watch, a year takes about three minutes.

    stet run     # serves it at http://127.0.0.1:8080
    stet test    # runs the tests, some of which take minutes on a GPU that's drawn in software
    stet prove   # proves the claims

## What you can do

| To | Use the pointer | Or the keys |
|-|-|-|
| Roll a ball | Drag on sunny snow, or drag any ball. The blue shadows are powder, which barely clings. | R and the arrows. N starts another ball. |
| Slice it | Tap a ball, or the plate in the corner. Point at the spiral to see where that snow lay. | C, and Escape |
| Pour paint | Choose a drop, and drag. | 1 to 5 |
| Scatter things | Choose Scatter, and drag. The yard holds 2,000 things. | L |
| Change the weather | Press Snow or Thaw. Otherwise the thaw waits while you play. | S and T |

## Its rules

Every gram of snow and every thing is kept in one `Ledger`, in site/src/rules. Other modules can't write its fields. These are **proved** of it:

- Snow on the lawn, snow in the balls and meltwater always add up to what fell. So do the whole kilograms that are worked out for the page, each of which is less than a kilogram from the truth.
- A cell sticks to a ball exactly when it has snow and is at least 50% damp. All that was on it then becomes the ball's outermost layer. Otherwise nothing changes.
- Melting takes off a ball's outermost layer and drops that layer's things last first, so things come out in the reverse of the order they were gathered. Only peeling and melting change a ball's layers.
- No leaf, pebble or other thing is ever lost or copied.

The proofs don't rule out a panic. These are **only tested**:

- Which cells a ball rolls over, how balls shove each other, and that each ball in the yard matches its spiral in the ledger.
- That snow falls as powder, that the sun dampens it, and that in the shade only a few cells are damp enough. That's how powder "barely clings" without bending the rule.
- That what's released lands in rings, with the latest finds outermost.
- The children, the wind, the tools, the keys, and four years with nobody playing.
- What the page shows. site/src/app.tests reads its words, and looks in its picture for the snow, track, balls, things, paint, children, slice, rings, flowers, flakes and lamps. It has only been run on Chromium's software GPU.

Dye isn't conserved: it drains away with the lawn's snow, and new snow washes out the rings' colors. Things lie on top of the snow however much falls.

## The code

It's all in site/src. After rules/, read world.stet, which moves everything and needs no GPU, and then session.stet, which adds the player. draw/scene.stet draws a frame from the ground up. There are no images, since shaders make every shape.

The page uses Stet's look, icons, tooltips and shortcuts. It leaves out toasts, since a hint lasts as long as its cause and not for a set time. It leaves out dialog and extra/panes, since an open slice shares one canvas with the yard, which stays in play. It leaves out extra/zoomable and extra/gestures, since the whole yard is always in view and a drag pushes a ball.
