# Three Sphinxes, Two Words

This is a logic puzzle, as a web page of HTML and SVG. Three sphinxes sit between two doors. One is truthful, one lies and one answers on a whim. They say only KA and ZU, and you don't know which means yes. Behind one door is an oasis, and behind the other are crocodiles. In each of seven chambers, you build questions from pieces until you can *prove* which door is safe.

It's written in Stet, whose pages are experimental, and it has been tried only in Chromium. It needs Node 22.15 or later.

    stet run --watch    # serves the page at http://127.0.0.1:8080
    stet prove          # proves the claims
    stet test           # runs the tests, some of them in Chromium
    stet test --scripts # also looks at the medallions with forced colors

## How to play

**Win a round.** The page first opens in The Gate, where you have 2 coins and know that Asha is truthful. A table lists the 8 situations that could be the true one.

1. Click “what would she say if asked”, and then “a door is safe”. The tablet now asks *If I asked you “Is the Sun door safe?”, would you say KA?* The forecast under it says that KA proves Sun, and that ZU proves Moon.
2. Click “Ask Asha”. You have 1 coin left, and 4 situations remain.
3. Open the Sun door if she said KA, and the Moon door if she said ZU. The verdict is “Safe, and proved”, and The Gate gets a plain seal.

**Write a sure plan.** A round can be won by a good deal. A plan has no deal, and says what to do after every reply.

1. In The Gate, click the Plan tab, build the same question, and click “Ask Asha here”.
2. Click the branch “If Asha says KA”, and then “Sun door here”.
3. Click the branch “If Asha says ZU”, and then “Moon door here”. The chance of proof is now 1, so The Gate gets a gold seal, with a record of 2 pieces.

## The rules

The rules that must always hold are marked **Always**, and come first under each subject.

### Chambers

- **Always:** Every chamber can be won by proof, and every chamber has a sure plan.
- **Always:** A deal can be any situation that the chamber's inscription allows, and they're all equally likely.
- **Always:** A piece that's struck out in a chamber can't get into a question there, so no sphinx there ever hears it. It doesn't lift when it's dragged, and trying changes nothing. If it's carried in from another chamber in the middle of a drag, the tablet refuses it and says why.
- The Quarry strikes out “your answer is…”, “exactly when” and “what would she say if asked”. The Silence strikes out “your answer is…”, and The Serpent “what would she say if asked”. The other four have every piece.
- Each chamber has two hints and a worked answer, and the last two chambers turn on stumping a sphinx on purpose. A plan offers the hints, but not the worked answer. A hint that's read in the round is open in the plan too, but not the other way round.

### Building a question

- **Always:** Any question that fits on the tablet and uses only the chamber's own pieces can be asked, while there's a coin left and no door is open. The tablet holds at most 16 pieces.
- **Always:** A dropped piece goes to the place that was lit as it was let go, and nowhere else. Lighting a place moves nothing, so it stays lit while the pointer is over it.
- A piece that's clicked, or dropped on the bare tablet, goes to the selected piece or gap, or else to the first gap. With neither, a link goes round the whole question, and a fact replaces a lone fact or is refused.
- Where a piece would be refused, nothing is lit, and dropping it there says why in the words that a click would.
- Setting a field keeps the selection, and any other change to the question ends it.

### Asking and winning

- **Always:** Each question is evaluated in every remaining situation, and the true one is never discarded.
- **Always:** An answer costs a coin. A question with no consistent answer stumps the sphinx, and is refunded, however often.
- **Always:** The forecast never promises what the reply doesn't give.
- **Always:** A win is proved only when all the remaining situations share the same safe door.
- A word is *consistent* if, supposing that she says it, it's the truth from the truthful sphinx or a lie from the liar. If both words are, she picks one at random. The whimsical sphinx always picks at random, so she's never stumped.
- Nobody can foretell a random pick. A question that turns on one has no consistent answer, unless the rest settles it, as “false and …” does.
- Each “if I asked” is a separate asking, with a pick of its own. Inside “if I asked Bast”, “you” means Bast. A sphinx who'd be stumped wouldn't say either word.
- Being stumped is evidence, so it strikes out the situations in which she would have answered.

### Writing a plan

- **Always:** Planning neither changes a round under way, tablet included, nor gives away anything of its deal. A new deal starts with an empty tablet, and leaves the plan alone.
- **Always:** A plan never asks what a round would refuse. So a branch with no coin left has no tablet, and says why.
- Each chamber has one plan, which starts from its inscription and its full coins. The Plan tab stays on from chamber to chamber.
- A plan begins as one empty branch. A branch is empty, holds a door, or holds a *step*, which is a sphinx and a question. Under a step there's one branch for each reply that could come there, in the order KA, ZU, stumped.
- A plan holds at most 12 steps. A refusal says why, and changes nothing.
- Choosing a branch shows the coins, table and forecast of a round that had come that way, and puts its step on the tablet. A step is set or changed only when a question with no gaps is confirmed, as with “Ask Asha here”.
- Any branch can be emptied or replaced. Changing a step keeps what's under each reply that can still come, at every depth, and drops the rest. A newly possible reply gets an empty branch.
- A question that wasn't confirmed is dropped when another branch is chosen, when a plan is copied here, and when its own branch gets another door or step, is emptied or is gone. It stays, with its Undo, through a button that changes nothing, another tab's change to any other branch, and a visit to the round or to another chamber.
- A plan has one Undo. It first takes back work on the tablet since the branch was chosen or changed. It then takes back each change whole, and goes to the branch that was chosen when it was made. It doesn't bring back a question that wasn't confirmed.

### Judging a plan

- **Always:** A plan is *sure* exactly when following it in a real round ends in a proof, whatever the deal and the picks. Its chance of proof is then 1.
- **Always:** The chances that following a plan ends proved, lucky, lost or unfinished are exact, and add up to 1. They're shown as fractions in lowest terms.
- Each door is marked as a proof, or with how many of the situations left there it loses in.
- If a plan isn't sure, a button goes to the first branch, in reading order, that's empty or holds an unproved door.

### Copying a plan

- **Always:** A copy changes no other chamber's plan, seal or record, and no round. One Undo takes it back whole, even if the plan was the same already.
- “Copy a plan from…” offers the other chambers whose plans aren't empty, in their usual order, or says that there are none.
- A copy replaces this chamber's whole plan with the same sphinxes, questions and doors under the same replies, and chooses the first branch. What's under a reply that can't come here is dropped, and a newly possible reply gets an empty branch.
- A copy is refused if a step that can be reached here has a struck-out piece, or no coin to spend.
- The page says what came of a copy, and why if it was refused. It says that something was dropped only if a step or a door was.
- The copy is judged and kept as this chamber's own plan, and is separate from then on. No seal or record comes with it.

### Seals and records

- **Always:** Only a proof or a sure plan earns a seal, and only a sure plan earns gold. A chamber with a gold seal counts as sealed.
- A plan's *size* is the total of the pieces in its questions, and a chamber's *record* is the smallest size of any sure plan so far. Neither spoiling a plan nor Undo takes back a gold seal or a record.
- A chamber's medallion wears a tick for a plain seal and a crown for a gold one, so neither differs by color alone.

### Saving, reloads and other tabs

- **Always:** The browser keeps plans, seals and records, but a round doesn't outlast a reload. Nor does a plan's Undo, and the page comes back on the Round tab.
- **Always:** Once anything has been saved, a reload loses no seal or record that was showing then, and no save costs one that another tab has earned. This has one limit. With room for only one kind of seal, plain or gold, the page keeps what fits, says that it couldn't save, and tries again at the next save.
- If the browser won't save a plan, a seal or a record, the page says so, and keeps it until it's reloaded. Every seal and record that shows is saved with the next plan, seal or record, and also as soon as another tab saves anything.
- If there's room for a changed plan but not for the seals that show, the change isn't saved either, and the page says so. A sure plan needs no room for its own gold, which it earns again at a reload.
- A saved plan that's unreadable or breaks the rules is dropped, and costs no other plan, seal or record.
- Browser tabs share their plans. A change from another tab ends Undo for that plan, which would otherwise erase it.

## What's proved

These hold for every question, however deeply it's nested. [logic.stet](site/src/rules/logic.stet) defines what a question means, and [strategy.stet](site/src/rules/strategy.stet) defines the terms for plans.

- **The deal.** An inscription admits just what its words say, and gives away neither the safe door nor the word for yes. Each situation that it admits is equally likely to be dealt, no other can be, and the page has no other way to start a round.
- **The tablet.** It never holds more than 16 pieces and gaps, or a piece that's struck out in its chamber. It takes any other question that's laid on it whole, and gives it back unchanged. It names a place for a piece exactly if it would take the piece, and a drop then puts it there. For a piece that's aimed at a piece or a gap, it names no other.
- **Answers.** A sphinx gives only a consistent answer, which costs one coin, and is stumped exactly when there's none, which costs nothing. If both words are open to her, a fresh toss of a fair coin decides. A question is refused exactly when the coins are gone, a door is open, or it has a struck-out piece.
- **What remains.** A situation remains exactly if it fits the inscription and every reply so far. The true one always remains, and none is counted twice. No move changes it or takes back a reply.
- **The table.** It has one row for each situation that the inscription admits, which is called possible exactly if it remains. A row's note is what she could say there, or else the first question that ruled it out.
- **The forecast.** It has one card for each possible reply, and the reply that comes leaves just the situations on its card. That card calls a door proved exactly if opening it would then be a proof, and otherwise counts the situations that are ruled out.
- **Winning.** Once a door is open, no move changes the round. The door loses exactly if it's unsafe, and is called proved exactly if it's safe in every remaining situation.
- **Worked answers.** Each chamber starts with one, which is checked by trying all seven when the page is built. Wherever one is offered, it ends in a proof within two questions, whatever the deal, the whims and the earlier questions. So every chamber can be won by proof, with its own coins and pieces.
- **A plan's limits.** It has at most 12 steps, and nothing under a reply that can't come. Each step has a coin to spend, and at most 16 pieces, of which none is struck out. A refused change leaves the plan as it was, and a saved plan that has been read is accepted exactly if it keeps to these limits.
- **The judgment.** A real round takes every question that a plan asks, and ends as the judgment says. The four chances are exact, are in lowest terms and add up to 1, counting every situation and one pick for each coin. A door's count is that of its branch's situations in which it's unsafe.
- **Sure plans.** A plan is called sure exactly if it ends in a proof whatever the deal and the picks, and exactly if its chance of proof is 1. Any other has a branch that's empty or holds an unproved door.
- **Copies.** A copy is its source, less what's under a reply that can't come here, and is refused exactly if that would break the limits. In every deal it ends as its whole source would, if that were followed in this chamber.
- **Seals.** One can be awarded only for a proof or a sure plan. Adding a round's seal marks just its own chamber. Adding a plan's record leaves its chamber with the smaller of the old record and the plan's size, and changes no other.
- **Saving.** Every save of seals goes through one function, and no plan is counted as saved without a call of it. Putting two sets of seals and records together loses none, makes none up, and keeps the smaller record. A plan is written only under its own chamber's key.

[fairness.stet](site/src/rules/fairness.stet) checks the meaning of a question in other words. To a question that mentions nobody's answer, the truthful sphinx tells the truth and the liar lies. Putting it inside “If I asked you…, would you say KA?” gets KA from either exactly when it's true. “Is your answer no?” stumps the truthful sphinx, and “Is your answer yes?” stumps the liar. “She would say KA” is true if that's her only consistent word, false if it isn't consistent, and can't be told if she has a choice. A link is settled exactly if it comes out the same however the picks in its parts fall.

The proofs are about calls that return, so they don't rule out a panic. They take Stet's random numbers to be fair, and don't cover a seal or a record that's written into storage by hand. Those about the page, on where deals, whims and seals come from and on saving, rest on Stet's experimental model of a page. The rest are about one round, tablet or plan, and not about what's drawn or what the browser keeps.

## What's only tested

All else that the page shows and does is only tested. These are the main parts.

- **Chambers.** Tests check each one's coins, pieces and inscription in English, that its worked answer makes a sure plan, and that this is still offered after another question if enough coins are left.
- **Building a question.** Tests check that any question that fits can be built a piece at a time, where a clicked piece goes, and that the rest of the question stays. A separate reader turns the English of generated questions back into the same questions.
- **Dragging.** Tests check that the place under the pointer is the lit one, that lighting it moves nothing, that a drop on the bare tablet matches a click, that a struck-out piece doesn't lift, and that an interrupted drag leaves nothing in the hand.
- **Rounds.** Tests check that the page uses the sphinx, question and door that the player chose, never goes back to an earlier state, and gives away nothing but the replies until a door is opened. A round would hear more than 16 pieces, but the page asks only what's on the tablet.
- **Planning.** Generated changes are compared with a flat model, for which are taken, what they keep and which branches follow. Tests also check Undo, when an unconfirmed question stays, and that planning leaves the round alone and looks the same whatever the deal. That each chamber has its own tablets is checked after every event of every page test.
- **Judging.** Tests check a plan's size, that the button goes to the first weak branch, and that a branch has the situations that a round would have left. They also check that a real round's extra pick for a stumped sphinx doesn't change the chances.
- **Copying.** Tests check which chambers are offered, what the page says, that nothing else changes, and that one Undo takes a copy back.
- **Seals and saving.** Tests check that a proof or a sure plan does earn its seal, that only a sure plan earns gold, and that no seal is saved that wasn't awarded or saved before. They check the saved text, and what a reload finds with two tabs, or with storage that's full, damaged or wiped.
- **The screen.** Tests read back the table, the forecast, the verdict and a plan's tree and judgment, and try the keyboard, a phone and the medallions under forced colors. They check that a tooltip never takes a click, and can be read without a mouse. A medallion's can't, but the keyboard gets a chamber's name by going there.

Some conditions are checked at run time wherever they aren't proved, and would panic: a round's true situation fits its inscription, a notebook records only a question that could be asked, a round takes the question that's on its tablet, the chosen branch is in its plan, a step's question fits back on the tablet, and a copy is refused only for a coin or a piece.

That the English of the hints and of the Rules dialog matches the code has only been checked by reading.

## The code

| In site/src | |
|-|-|
| rules/ | The rules and their claims, with no vars or views. Start with logic.stet and round.stet, and for plans, plan.stet and judgment.stet. fairness.stet, walkthrough.stet, strategy.stet and rehearsal.stet are there only for their claims |
| rounds.stet, planning.stet | The state of the rounds, and of the plans |
| game.stet, scene.stet | Which of those two the panels show, and the controls that they share |
| bench.stet, desk.stet, hand.stet | A tablet with its Undo, a plan with its chosen branch and its Undo, and the piece that's being dragged |
| plans.stet, seals.stet, seal_store.stet | The saving of plans, the awarding and keeping of seals, and the seals' two keys in the browser |
| views/, art/ | The panels and the drawings, each beside its style sheet |
| *.tests, helpers/ | The page's tests, filed by subject, and the steps that they share |

The spec functions, rehearsal.stet and the tests' own models look like copies of the code because they check it, so keep them apart from it.

The page uses Stet's look, data table, tree view, undo history, icons, dialogs, menus, tabs, toasts and tooltips, and the drag helper of extra/sortable. It leaves these parts, which might have fitted.

- extra/sortable's lists and extra/tree_view draw rows, but a question has to read as one sentence, with pieces inside pieces. So the tree view draws only a plan.
- widgets/menus has a select for options that need markup. A piece's options are single words, so it uses the browser's own.
- widgets/shortcuts isn't needed, since there are no shortcuts. Everything that can be dragged can also be done with Tab and Enter.
