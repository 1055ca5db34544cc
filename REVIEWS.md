# Reviews

## 2027-01-08, of 40f9f93, after Undo was added

Places are in cells from the lawn's top left corner, in a window of 1200 by 750.

**Tried.** Undo twice, during a drag, after rolling, on a child's ball, and among crowded balls and snowmen. Sixty visits of random play, in three shapes of window, with children, thaws, both ways of steering and 7,051 Undos: nothing panicked, and no Undo changed the tally in the instant that it was pressed. On the real page: ten sizes of window, a GPU lost and a touch canceled during a carry, Z after the focused button had gone or been disabled, and a reload. Nothing that I tried broke the three rules of SPEC.md.

### Bugs

**1. A dressed head that's stacked, and undone at once, rolls off and loses its face for good.**

- Input: in winter, on damp snow, put three lone balls close together but not touching: 200 kg at (200, 100), 80 kg at (207, 81) and 20 kg at (218, 72). Dress the 20 in two pebbles and a carrot. Carry it onto the 200, which makes the 80 jump aside. Press Z a frame later.
- Right: the head lies at (218, 72), still wearing its face. TICKET.md says that a winter's carry, undone at once, must leave what was carried just where it was. It also lets overlapping balls give way, but here only the carry itself had moved the other ball.
- Seen: the head goes back, is knocked away by the 80, and stops 41 cm off, at (224.9, 67.8). It has peeled a track and weighs 27 kg. All three things are wound in, so they can't be taken off, and there's nothing left to undo. The rolled figure goes from 300 to 316. The real page does the same with balls of 213, 83 and 20 kg at (70, 102), (77, 83) and (88, 74), and its figure goes from 429 to 444.
- It isn't one unlucky spot. With a third ball just behind the 200, the ball that was carried ended up elsewhere in 26 of 79 layouts, by as much as 59 cm.

**2. A thing that's let go on a child's rolling ball can't be undone, however quickly.**

- Input: open the page, press B, and drag the lemon pot onto the ball that a child is pushing. The hint says "Let go to put it on the ball." Let go, and press Z a tenth of a second later.
- Right: the pot is back on the lawn where it lay, by the same rule of TICKET.md. This is the kind of slip that Undo is for, and the children are rolling from the first picture.
- Seen, on the real page: the pot stays in the ball, and the hint says "That's wound into a ball now, so it can't go back." With a carrot, in ten new yards, Undo failed in seven after one frame, and in all ten after two. README.md admits this case, but the ticket's rule has no such exception.

**3. Minor: a press on an empty place doesn't take the ball that Undo puts under it.**

- Input: carry a lone ball from (40, 120) to (150, 70). Press with Build at (40, 120), hold still, press Z, and then drag.
- Right: the drag carries the ball. README.md says "A press with Build that hasn't moved yet takes what's under it after the Undo."
- Seen: the ball comes back under the pointer, but the drag carries nothing, and the hint says "Your hand is empty. Start on a ball or a thing."

### For the owner to decide

- **Should Undo leave a whole snowman somewhere else?** Build one of 60 and 15 kg at (153, 48), and then one of 200, 80 and 20 kg in front of it, at (150, 72). Lift the small one's head, and press Z before letting go. The head is back on its ball, but that snowman now stands 49 cm to the right, since its body gave way as soon as it was lone.
- **Should rolling ever end the chance to undo?** The ticket says that a carry can still be undone after rolling, and README.md makes two exceptions. Lift a 20 kg head off a ball of 25 kg, roll it a meter over damp snow, and Undo refuses it as too heavy. A thing that has been rolled up is refused until it melts out. The hint says why in both.
- **Should the yard be saved?** A reload loses it without a warning, snowmen and all. README.md already lists this as a limit.
