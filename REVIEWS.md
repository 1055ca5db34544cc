# Reviews

Each review describes the commit that it names. What's still open is under Limits in README.md.

## 2027-01-08, of 40f9f93, after Undo was added

Places are in cells from the lawn's top left corner, in a window of 1200 by 750.

**Tried.** Undo twice, during a drag, after rolling, on a child's ball, and among crowded balls and snowmen. Sixty visits of random play, in three shapes of window, with children, thaws, both ways of steering and 7,051 Undos: nothing panicked, and no Undo changed the tally in the instant that it was pressed. On the real page: ten sizes of window, a GPU lost and a touch canceled during a carry, Z after the focused button had gone or been disabled, and a reload. Nothing that I tried broke the three rules of SPEC.md.

### Bugs

**1. A dressed head that's stacked, and undone at once, rolls off and loses its face for good.**

- Input: in winter, on damp snow, put three lone balls close together but not touching: 200 kg at (200, 100), 80 kg at (207, 81) and 20 kg at (218, 72). Dress the 20 in two pebbles and a carrot. Carry it onto the 200, which makes the 80 jump aside. Press Z a frame later.
- Right: the head lies at (218, 72), still wearing its face. TICKET.md says that a winter's carry, undone at once, must leave what was carried just where it was. It also lets overlapping balls give way, but here only the carry itself had moved the other ball.
- Seen: the head goes back, is knocked away by the 80, and stops 41 cm off, at (224.9, 67.8). It has peeled a track and weighs 27 kg. All three things are wound in, so they can't be taken off, and there's nothing left to undo. The rolled figure goes from 300 to 316. The real page does the same with balls of 213, 83 and 20 kg at (70, 102), (77, 83) and (88, 74), and its figure goes from 429 to 444.
- It isn't one unlucky spot. With a third ball just behind the 200, the ball that was carried ended up elsewhere in 26 of 79 layouts, by as much as 59 cm.

**2. A thing that's let go on a child's rolling ball can't be undone, however quickly.**

- Input: open the page, press B, and drag the lemon pot onto the ball that a child is pushing. The hint says "Let go to put it on the ball." Let go, and press Z a tenth of a second later.
- Right: the pot is back on the lawn where it lay, by the same rule of TICKET.md. This is the kind of slip that Undo is for, and the children are rolling from the first picture.
- Seen, on the real page: the pot stays in the ball, and the hint says "That's wound into a ball now, so it can't go back." With a carrot, in ten new yards, Undo failed in seven after one frame, and in all ten after two. README.md admits this case, but the ticket's rule has no such exception.

**3. Minor: a press on an empty place doesn't take the ball that Undo puts under it.**

- Input: carry a lone ball from (40, 120) to (150, 70). Press with Build at (40, 120), hold still, press Z, and then drag.
- Right: the drag carries the ball. README.md says "A press with Build that hasn't moved yet takes what's under it after the Undo."
- Seen: the ball comes back under the pointer, but the drag carries nothing, and the hint says "Your hand is empty. Start on a ball or a thing."

### For the owner to decide

- **Should Undo leave a whole snowman somewhere else?** Build one of 60 and 15 kg at (153, 48), and then one of 200, 80 and 20 kg in front of it, at (150, 72). Lift the small one's head, and press Z before letting go. The head is back on its ball, but that snowman now stands 49 cm to the right, since its body gave way as soon as it was lone.
- **Should rolling ever end the chance to undo?** The ticket says that a carry can still be undone after rolling, and README.md makes two exceptions. Lift a 20 kg head off a ball of 25 kg, roll it a meter over damp snow, and Undo refuses it as too heavy. A thing that has been rolled up is refused until it melts out. The hint says why in both.
- **Should the yard be saved?** A reload loses it without a warning, snowmen and all. README.md already lists this as a limit.

## 2027-01-08, of 094c247, a second look at the rest of the yard

The code is the same as in the review above, whose bugs are still open. Places are in cells as before, unless they're in pixels.

**Tried.** Thaws of snowmen that overlap, tapping twice, keys that overlap or have Shift or Ctrl down, what the plate and the toolbar cover, a long caption in seven windows, and turning a phone. Without the picture: six yards left alone for 20 years each, a ball rolled through ten snowfalls to 4.4 m across, 446 balls at once, and balls pushed between a snowman and the hedge. Nothing panicked, and every thaw ended. I found no breach of the three rules of SPEC.md. Each bug below was seen on the real page, on Chromium's software GPU.

### Bugs

**1. A snowman that stands behind another jumps aside in a thaw, and its rings run together.**

- Input: roll a ball of 29 kg through cherry and one of 13 kg through sky, and stack them at (135, 68). Build a snowman of about 200, 80 and 20 kg in front of it, at (134, 88). Press T, and only watch.
- Right: a cherry disc inside a sky ring, with grass between them, as there is without the second snowman. README.md says "All of the rings lie around its foot. Each higher ball has a band outside that of the ball beneath." Its limits let rings cross when a melting ball is pushed or carried, but nobody touched this one.
- Seen: the sky ring lies around the foot, but the cherry lies half a meter off, and runs into the sky.
- It can reverse the order on the grass. Stack 60 and 15 kg at (126, 67), then 400, 200 and 80 kg at (126, 90), and put six carrots on each ball of the first. Once its head has melted, its body moves 81 cm. The head's carrots lie 28 cells from the foot, and one of the body's lies outside them, at 31. This case was run without the picture.

**2. Turning back with the arrows drops the load, and can pull the head off a snowman.**

- Input: with Build, carry a ball by holding Left for three seconds. Press Right, and let go of Left a twentieth of a second later. Go on for half a second, let go, and press Z.
- Right: that's one carry, so the ball goes back to where it began. README.md says "Letting go of the arrows puts it down", and an arrow was down all the time. Overlapping the keys is how a carry turns any other corner.
- Seen: the ball is put down while both keys are held, and then picked up again. Z sends it to the turning point, 5.4 m from where it began, and there's nothing more to undo.
- Turn back in the same way with a ball of 10 kg over the head of a snowman of three. The ball lands beside it, and the hand leaves with the snowman's head instead. This case was run without the picture.

**3. A double click on a ball packs a new ball, and slices that one.**

- Input: in a new yard, roll a ball from pixel (620, 660) to (920, 660). Click it twice without moving, with 80 ms for each click and 150 ms between them.
- Right: the slice shows that ball, as it does after one click, and the yard is as it was. README.md says "A tap with Roll or Build slices a ball and moves nothing", and the second click comes before anyone could see that the yard has begun to slide.
- Seen: the caption says "25 cm across, 2 kg" in place of "62 cm across, 36 kg", and that snow has been packed into a ball that can't be undone. A gap of 200 ms does the same, and one of 100 ms doesn't.

**4. A ball that's left in the bottom right corner vanishes under the plate, and can't be dragged.**

- Input: in a new yard, roll a ball from pixel (620, 640) to (1090, 640), and let go. Wait twelve seconds, and drag from there.
- Right: the ball shows, and rolls. README.md says "drag any ball" and "the whole yard is always in view". Its limits let only a snowman hide things.
- Seen: the track runs under the plate, which is over two meters of lawn across, and none of the ball shows. The drag leaves it there, and opens the slice of a child's ball. The lost one comes into view only while a slice is open.

**5. Minor: on a small phone that's held sideways, the toolbar covers the end of a caption.**

- Input: slice a ball of 309 kg that holds eight kinds of thing, in a window of 568 by 320.
- Right: all of the list can be read, as it can at 320 by 568 and 667 by 375.
- Seen: the last line, "carrots, 1 paint pot", is mostly under the buttons, and the page doesn't scroll.

### For the owner to decide

- **Should the children keep clear of a dressed ball?** Leave a lone ball of 40 kg at (126, 110), wearing a carrot. In 7 new yards of 20, it was shoved within a minute and the carrot was wound in for good, while the player did nothing.
- **Should C work while Shift is down?** README.md has you hold Shift to choose a ball, and press C to slice it. Shift+C does nothing, and neither does Shift+Z.
- **Should the lawn keep clear of the signs and the toolbar?** On a phone that's turned from 375 by 667 to 667 by 375, they cover a strip at each end of it.
