# Reviews

## 2027-01-09, of 62d17d2

**No bug found.** All of this was tried on the built page, in Chromium.

- About 4,700 random moves in all seven chambers, against a model written apart from the page: steps of up to 16 pieces, doors, copies, Undo, reloads and rounds. The table, forecast, verdicts, tree, chances, records and saved plans all agreed, as did 40 more copies that each drop something.
- The largest plan (12 steps of 16 pieces), saved, reloaded and copied, which took 0.4 s. A question nested 15 deep on a phone, and 200 stumps in one round.
- Two tabs, coming Back to a page whose plan another tab had changed, and storage that's full, blocked, damaged or written by hand.
- Double clicks and taps on Ask and on the doors, in windows from 360 to 1920 wide, and Enter twice on a door.

### For the owner to decide

Each was seen, and none breaks a rule in README.md. The worst is first. “The short plan” is TICKET.md's.

1. **A plan that's copied over is gone after a reload.** Give The Treasury a sure plan of three steps, copy The Gate's short plan over it, and reload. Undo is disabled, and only the seal and record are left. A change to that plan in another tab ends Undo too. Nothing asks before a copy, or says that Undo won't last.
2. **A question that isn't confirmed is lost without a word, and Undo doesn't bring it back.** README.md says so of choosing or changing a branch, and of copying. It also happens in two ways that a player wouldn't expect.
   - Build a question on an empty branch, and press “Empty this branch”. The plan is as it was, but the tablet is cleared.
   - Rework a plan's first step on the tablet, while another tab changes a door two levels below it. The tablet goes back to the step's old question.
3. **A copy with a step that this chamber can't take is refused whole,** though the menu offers it. The short plan into The Quarry is one. This is README.md's open question, and it came up in about 160 of 550 random tries. The page says why, and nothing is lost.
4. **On a phone, the toast about a copy can cover Undo,** just when it's wanted. At 390 by 844, copy the short plan into The Treasury. The toast lies over the button, and has to be dismissed, scrolled from or waited out.
5. **After Ask, the page can scroll the Moon door under the finger.** At 1024 by 768, in The Mirrors, build a question, scroll to the bottom and tap Ask. A true double tap is ignored, but a second tap 0.7 s later opens that door with no check, since the coin is gone.
6. **Undo skips a change of sphinx.** Confirm a step for Asha, choose Bast, and press Undo. The whole step goes, and there's no Redo.
7. **“Go to the first weak branch” doesn't unfold the tree if that branch is chosen already.** Press it, fold the first step, and press it again. The panel below shows the branch, but the tree still hides it.
