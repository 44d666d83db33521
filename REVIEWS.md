# Reviews

## 2027-01-09, of 62d17d2

**No bug found.** All of this was tried on the built page, in Chromium.

- About 4,700 random moves in all seven chambers, against a model written apart from the page: steps of up to 16 pieces, doors, copies, Undo, reloads and rounds. The table, forecast, verdicts, tree, chances, records and saved plans all agreed, as did 40 more copies that each drop something.
- The largest plan (12 steps of 16 pieces), saved, reloaded and copied, which took 0.4 s. A question nested 15 deep on a phone, and 200 stumps in one round.
- Two tabs, coming Back to a page whose plan another tab had changed, and storage that's full, blocked, damaged or written by hand.
- Double clicks and taps on Ask and on the doors, in windows from 360 to 1920 wide, and Enter twice on a door.

### For the owner to decide

Each was seen, and none breaks a rule in README.md. The worst is first. “The short plan” is TICKET.md's.

1. **A plan that's copied over is gone after a reload.** Give The Treasury a sure plan of three steps, copy The Gate's short plan over it, and reload. Undo is disabled, and only the seal and record are left. A change to that plan in another tab ends Undo too. Nothing asks before a copy, or says that Undo won't last.
2. **A question that isn't confirmed is lost without a word, and Undo doesn't bring it back.** README.md says so of choosing or changing a branch, and of copying. It also happens in two ways that a player wouldn't expect.
   - Build a question on an empty branch, and press “Empty this branch”. The plan is as it was, but the tablet is cleared.
   - Rework a plan's first step on the tablet, while another tab changes a door two levels below it. The tablet goes back to the step's old question.
3. **A copy with a step that this chamber can't take is refused whole,** though the menu offers it. The short plan into The Quarry is one. This is README.md's open question, and it came up in about 160 of 550 random tries. The page says why, and nothing is lost.
4. **On a phone, the toast about a copy can cover Undo,** just when it's wanted. At 390 by 844, copy the short plan into The Treasury. The toast lies over the button, and has to be dismissed, scrolled from or waited out.
5. **After Ask, the page can scroll the Moon door under the finger.** At 1024 by 768, in The Mirrors, build a question, scroll to the bottom and tap Ask. A true double tap is ignored, but a second tap 0.7 s later opens that door with no check, since the coin is gone.
6. **Undo skips a change of sphinx.** Confirm a step for Asha, choose Bast, and press Undo. The whole step goes, and there's no Redo.
7. **“Go to the first weak branch” doesn't unfold the tree if that branch is chosen already.** Press it, fold the first step, and press it again. The panel below shows the branch, but the tree still hides it.

## 2027-01-09, of 95bb408

**One bug found.** This review looked where the last one didn't, on the built page in Chromium.

- Dragging by mouse and finger into nine half-built questions at nine widths from 360 to 1920, comparing what lights up with where the piece lands. Also Escape, the right button, a second finger and slow taps.
- The focus after each kind of button, a held Enter, and the tree and the fields by keyboard. Sorting each column, with “Show ruled out” on and off.
- Scrolling through plans of 12 steps and 24 branches, and clicking Undo again and again in one place.
- All seven worked answers by touch, 480 deals of The Great Hall, a frozen tab, storage that fills and is freed, light mode and forced colors.

### The bug

**A fact that's dropped while a gap says “next piece goes here” can replace the whole question.**

- **Input.** At 390 by 844, in The Gate, tap “what would she say if asked”. Drag “a door is safe” by finger to the middle of the gap, as it stands once the piece has lifted. Let go while the gap is lit.
- **The right answer** is *If I asked you “Is the Sun door safe?”, would you say KA?* The piece was dragged to that gap, and the page said that it would go there. For the last row below, README.md also says that a piece dropped on the bare tablet goes to the first gap.
- **What it did.** The link was gone, and the question was *Is the Sun door safe?*, ready to ask, with no message. Undo brings the link back.

While the piece is over that place, the tablet jumps between two layouts at every move. In the drags below, each aimed after the piece had lifted, every drop with the gap lit replaced the whole question. Every other drop had the whole question lit, and filled the gap.

| Window | Pieces clicked first | The drag | Question lost |
|-|-|-|-|
| 390 by 844, finger, The Gate | what would she say if asked | “a door is safe” to the gap | 12 of 20 |
| 1280 by 800, mouse, The Gate | and; what would she say if asked; a door is safe | “a word means yes” to the gap | 11 of 20 |
| 1920 by 1080, mouse, The Quarry | or; and; a door is safe; a word means yes; and | “a door is safe” to the first gap | 10 of 20 |
| 1366 by 768, mouse, The Gate | what would she say if asked | “a door is safe” to the bare tablet, 20 px left of the link | 10 of 20 |

It happens under Plan too. It depends on the width: the second row's drag was right 8 times of 8 at 1366 by 900.

### For the owner to decide

Each was seen, and none breaks a rule in README.md. The worst is first.

1. **A gold seal that couldn't be saved isn't saved later with the plan.** Fill the browser's storage, and write the short plan in The Gate. The page warns that it couldn't save. Free the storage, and change a door. The plan is now saved and the seal still shows, but after a reload the seal and record are gone.
2. **Taking out “and” also takes out its second part,** however large, without a word. Its tooltip says only “Take out”. Undo brings it back.
3. **A plan's Undo moves from under the pointer.** Write TICKET.md's plan of case 4, and keep clicking Undo in one place. After one to three clicks, the rest hit nothing, or a branch of the tree.
4. **A link that's dropped on the bare tablet does nothing if the question has no gap or selection,** and nothing says why. Clicking the same link wraps the question.
5. **With forced colors, as in Windows' high contrast, a plain seal can't be seen.** A proved chamber's medallion has the same colors as an unproved one's. A gold seal does show.
