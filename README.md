# Three Sphinxes, Two Words

A logic puzzle, as a web page of HTML and SVG. Three sphinxes sit between two doors. One is truthful, one lies and one answers on a whim. They say only KA and ZU, and you don't know which means yes. Behind one door is an oasis, and behind the other are crocodiles.

1. Click or drag pieces to build a question, such as *If I asked you “Is Bast whimsical?”, would you say KA?*
2. The table shows what she'd say in each situation that's still possible, and a forecast shows what each reply would prove. When you like what you see, spend a coin and ask.
3. Open a door. The page tells you whether that was proof or luck.

There are seven chambers, each with two hints and a worked answer. The last two turn on stumping a sphinx on purpose. A proof earns a seal, which your browser keeps. The chamber's medallion then wears a tick, or a crown if the seal is gold, so neither differs by color alone. A round that's under way isn't kept over a reload. For a gold seal, write a [plan](#plans) that wins every deal.

It's written in Stet, whose pages are experimental, and it has been tried only in Chromium. It needs Node 22.15 or later.

    stet run --watch    # serves the page
    stet prove          # proves the claims
    stet test           # runs the tests, a few of them in Chromium
    stet test --scripts # also looks at the medallions with forced colors

## The rules that it keeps

- Each question is evaluated in every remaining situation, and the true one is never discarded.
- A question with no consistent answer stumps the sphinx, and is refunded, however often.
- A win is proved only when all the remaining situations share the same safe door.
- Only a proof or a sure plan earns a seal, and every chamber can be won by either.
- Once anything has been saved, a reload loses no seal or record that was showing then, and no save costs one that another tab has earned. There's one limit. With room for only one kind of seal, the page keeps what fits, says that it couldn't save, and tries again at the next save.
- A deal can be any situation that the inscription's words allow, and they're all equally likely.
- The forecast never promises what the reply doesn't give.
- A dropped piece goes to the place that was lit as it was let go, and nowhere else. Lighting a place moves nothing, so it stays lit while the pointer is over it.
- A piece that's struck out in a chamber doesn't lift when it's dragged, and trying changes nothing. It can't get into a question in any other way, so no sphinx there ever hears it.
- Any question that fits on the tablet and uses only the chamber's own pieces can be asked, while there's a coin left and no door is open.
- A round doesn't outlast a reload. A new deal starts with an empty tablet, and leaves the plan alone.
- A plan is sure exactly when following it in a real round ends in a proof, whatever the deal and the picks. Nothing else earns gold.
- A plan's four chances are exact, and add up to 1. A plan never asks what a round would refuse.
- Planning neither changes a round under way, tablet included, nor gives away anything of its deal.
- Copying a plan changes no other chamber's plan, seal or record, and no round. One Undo takes back a copy whole.

Three chambers lack some pieces, and the other four have them all.

| Chamber | Struck out |
|-|-|
| The Quarry | “your answer is…”, “exactly when” and “what would she say if asked” |
| The Silence | “your answer is…” |
| The Serpent | “what would she say if asked” |

SPEC.md leaves these open, and this is how they were decided.

- A word is *consistent* if, supposing that she says it, it's the truth from the truthful sphinx or a lie from the liar. If both words are, she picks one at random. The whimsical sphinx always picks at random, so she's never stumped.
- Nobody can foretell a random pick. A question that turns on one has no consistent answer, unless the rest settles it, as “false and …” does. Each “if I asked” is a separate asking, with a pick of its own.
- A sphinx who'd be stumped wouldn't say either word. Inside “if I asked Bast”, “you” means Bast.
- Being stumped is evidence, so it strikes out the situations in which she would have answered.
- A question has at most 16 pieces.
- A piece that's clicked, or dropped on the bare tablet, goes to the selected piece or gap, or else to the first gap. With neither, a link goes round the whole question, and a fact replaces a lone fact or is refused. Setting a field keeps the selection, and any other change to the question ends it.
- Where a piece would be refused, nothing is lit, and dropping it there says why in the words that a click would.
- If you change chamber in the middle of a drag, and drop a piece where it's struck out, the tablet refuses it and says why.

## Plans

A round can be won by a good deal. A plan has no deal: it says what to do after every reply, starting from the inscription and the chamber's full coins. Each chamber has one, under the Plan tab.

- A plan begins as one empty branch. A branch is empty, holds a door, or holds a *step*: a sphinx and a question of the chamber's own pieces. Under a step there's one branch for each reply that could come there, in the order KA, ZU, stumped.
- Choosing a branch shows the coins, table and forecast of a round that had come that way, and puts its step on the tablet. A step is set or changed only when a question with no gaps is confirmed.
- KA and ZU cost a coin, and a stump costs none. A branch with no coin left takes no step, and a plan holds at most 12 steps. A refusal says why, and changes nothing.
- Any branch can be emptied or replaced. Changing a step keeps what's under each reply that can still come, at every depth, and drops the rest. A newly possible reply gets an empty branch. Undo takes back a change whole.
- Hints can be read, but “Build it for me” isn't offered.

**The judgment** gives the exact chances that following the plan ends proved, lucky, lost or unfinished, as fractions in lowest terms. Each door is marked as a proof, or with how many of the situations left there it loses in. A plan is *sure* when its chance of proof is 1. Otherwise a button goes to the first branch, in reading order, that's empty or holds an unproved door.

**A gold seal** is earned by a sure plan, and the chamber then counts as sealed too. A plan's *size* is the total of the pieces in its questions, and the chamber shows the smallest size of any sure plan so far. Spoiling a plan loses neither.

**Copying.** “Copy a plan from…” offers the other chambers whose plans aren't empty, in their usual order, or says that there are none. Choosing one replaces this chamber's whole plan with the same sphinxes, questions and doors under the same replies, and chooses the first branch. What's under a reply that can't come here is dropped, and a newly possible reply gets an empty branch. The page says what came of it. The copy is judged and kept as this chamber's own plan, and is separate from then on. No seal or record comes with it.

**The browser keeps** plans, gold seals and records, beside the seals that it kept before. A saved plan that's unreadable or breaks these rules is dropped, and costs no other plan, seal or record.

These details were left open, and this is how they were decided.

- “Ask Asha here” confirms a step. A question that wasn't confirmed is dropped when another branch is chosen, when a plan is copied here, and when its own branch gets another door or step, is emptied or is gone. It stays, with its Undo, through a button that changes nothing, another tab's change to any other branch, and a visit to the round or to another chamber.
- A plan has one Undo. It first takes back work on the tablet since the branch was chosen or changed, and then the plan's changes, going to each one's branch. It doesn't outlast a reload.
- A branch with no coin left has no tablet, and says why.
- The Plan tab stays on from chamber to chamber, and a reload goes back to the round. A hint that's read in the round is open in the plan too, but not the other way round.
- Browser tabs share their plans. A change from another tab ends Undo for that plan, which would otherwise erase it.
- If the browser won't save a plan, a seal or a record, the page says so, and keeps it until it's reloaded. Every seal and record that shows is saved with the next plan, seal or record, and also as soon as another tab saves anything.
- If there's room for a changed plan but not for the seals that show, the change isn't saved either, and the page says so. A sure plan needs no room for its own gold, which it earns again at a reload.
- A copy is refused if a step that can be reached here has a struck-out piece, or no coin to spend. The page says which, and nothing changes. A step under a reply that can't come is just dropped.
- Undoing a copy goes back to the branch that was chosen before it. A copy takes one Undo even if the plan was the same already. As with any change, Undo takes back neither a gold seal nor a record, and doesn't bring back a question that wasn't confirmed.
- The page says that something was dropped only if a step or a door was, and not for an empty branch.

## What's proved

These hold for every question, however deeply it's nested. What a question means is defined in [logic.stet](site/src/rules/logic.stet).

**The deal**

- Every situation that a chamber's inscription admits is equally likely to be dealt, and no other can be. The page has no other way to start a round.
- An inscription admits just what its words say. The words stand beside their meaning in [chambers.stet](site/src/rules/chambers.stet). None gives away the safe door, or the word for yes.

**Asking**

- A sphinx gives only a consistent answer, and is stumped exactly when there's none. If both words are open to her, a fresh toss of a fair coin decides.
- A situation remains exactly if it fits the chamber's inscription and every reply so far. The true one always remains, and none is counted twice.
- An answer costs one coin, and a stumped sphinx costs none. A question is refused only when the coins are gone, a door has been opened, or it has a piece that's struck out in the chamber.
- No sphinx hears a question with a piece that's struck out in her chamber.
- No move changes a round's true situation or takes back a reply. Once a door is open, no move changes the round at all.

**The tablet**

- It never holds more than 16 pieces and gaps, or a piece that's struck out in the chamber that it was made for.
- It takes any other question that's laid on it whole, and gives that same question back to be asked. Building one a piece at a time is only tested.
- It names a place for a piece exactly if it would take the piece, and a drop then puts the piece there. For a piece that's aimed at a piece or a gap, it names no other. Which place it names for the bare tablet, what the pointer is over, that the named place is the lit one, and that the rest of the question stays are only tested.

**The table and the forecast**

- The table has one row for each situation that the inscription admits. A row is called possible exactly if its situation remains. Its note is what she could say there, or else the first question that ruled it out.
- The forecast has one card for each reply that's possible, and for no other. The reply that comes leaves just the situations on its card.
- That card says “Sun is proved” exactly if opening the Sun door would then be a proof, and the same goes for the Moon. Otherwise it counts the situations that the reply rules out.

**Winning**

- Only the first door that's opened counts. It loses exactly if it's the unsafe one, and is called proved exactly if it's safe in every remaining situation.
- Every chamber can be won by proof, with its own coins and pieces. Each has a worked answer at the start. Wherever one is offered, it ends in a proof within two questions, whatever the deal, the whims and the questions that came before.

**Plans**, whose terms are defined in [strategy.stet](site/src/rules/strategy.stet).

- Every plan keeps to these limits. It has at most 12 steps, and nothing under a reply that can't come. Each step has a coin to spend, and at most 16 pieces, of which none is struck out.
- A change that's refused leaves the plan as it was. That other changes are taken, and what they keep, is only tested.
- A saved plan is accepted exactly if it keeps to the limits. Writing and reading its text are only tested.
- A copy has just its source's sphinxes, questions and doors, under the same replies, less what's under a reply that can't come here. It's refused exactly if what's left would break the limits. In every deal it ends as its whole source would, if that were followed in this chamber.
- A real round takes every question that a plan asks, and ends as the judgment says that it will, whatever the deal and the picks.
- The four chances are exact, are in lowest terms, and add up to 1. They count every situation that the inscription admits, and every way that the picks could fall.
- A plan is called sure exactly if it ends in a proof whatever the deal and the picks, and exactly if its chance of proof is 1. Any other plan has a branch that's empty or holds an unproved door. That the button goes to such a branch, and to the first, is only tested.
- A door's count is the number of situations, of those left at its branch, in which it's unsafe. That a round would have left the same ones is only tested.

**Seals and records**

- A seal is awarded only for a round that ended in a proof, or for a sure plan, and just one function saves seals. That each of those does earn one, that only a sure plan earns gold, and that the function saves only what was awarded or was saved before, are only tested.
- Putting this tab's seals and records together with the browser's loses none, makes none up, and keeps the smaller record. No plan is counted as saved without a try at saving them. That they're then there after a reload is only tested.
- Adding a round's seal marks its own chamber, and no other gains or loses one.
- Adding a plan's record leaves its chamber with the smaller of the old record and the plan's size, and changes no other chamber's. Adding up that size is only tested.
- Saving a plan can't overwrite a seal, a record or another chamber's plan.

**The definition itself** is checked in other words, in [fairness.stet](site/src/rules/fairness.stet).

- To a question that doesn't mention anyone's answer, the truthful sphinx tells the truth and the liar lies. Putting it inside “If I asked you…, would you say KA?” gets KA from either of them exactly when it's true.
- “Is your answer no?” stumps the truthful sphinx, and “Is your answer yes?” stumps the liar.
- “She would say KA” is true if that's her only consistent word, false if it isn't consistent, and can't be told if she has a choice. A link is settled exactly if it comes out the same however the picks in its parts fall.

### Where the proofs stop

- They're about calls that return, so they don't rule out a panic.
- They're about the rules, and not about what's drawn or what the browser keeps. Of the page itself they say only that deals and whims come from the fair draws, that seals come from proofs and sure plans, and where a plan is saved. That rests on Stet's experimental model of a page.
- They're about one round or one plan. That the page uses the sphinx, question, door, branch and plan that the player chose, and never goes back to an earlier state of a round, is only tested.
- They take Stet's random numbers to be fair.
- The proofs about plans count one random pick for each coin spent. A real round also makes a pick for a stumped sphinx, who ignores it. That this makes no difference to the chances is only tested.
- They don't cover a seal or a record that's written into the browser's storage by hand.
- That each chamber starts with a worked answer is checked by trying all seven when the page is built.
- The limit of 16 pieces is the tablet's. A round would hear a longer question, but the page asks only what's on the tablet.

## What's only tested

- Building a question a piece at a time, so that any question that fits can be built from the chamber's own pieces.
- A question's English. A separate reader turns it back into the same question, for generated questions.
- Which pieces each chamber lacks, how many coins it gives, and that a struck-out piece doesn't lift.
- That every chamber has a sure plan, which is made from its worked answer.
- That planning leaves the round and its tablet alone, and shows the same whatever the deal.
- Changing a plan, which is compared with a flat model on generated changes. So are the order of its branches, and that each reply which could come has one.
- When a question that wasn't confirmed stays, which is tried on generated choices and changes, here and in another tab.
- That copying changes no other chamber's plan, seal or record, and no round, and that one Undo takes it back. So are which chambers are offered, and what the page says of a copy.
- That the page gives each chamber's round and plan their own tablets, which is checked after every event of every page test.
- That a worked answer is still offered after another question, if enough coins are left.
- That the next piece goes where the player has selected, that lighting a place moves nothing, that a drop on the bare tablet matches a click, and that a drag which is interrupted leaves nothing in the hand.
- That a tooltip never takes a click, and that its words can be read without a mouse. A medallion's is the exception: the keyboard gets a chamber's name by going there.
- That no seal, a plain seal and a gold seal differ in shape on a phone, with forced colors and without.
- That the page's text gives away nothing of the deal but the replies, until a door is opened.
- All else that the page shows and does, including how it draws the table, the forecast and the verdict, a plan's tree and its judgment, dragging, Undo, changing chamber, keeping the seals, plans and records, the keyboard and the fit on a phone. One test reads each inscription's English off the page, and compares it with the table's rows.

These conditions are checked at run time wherever they aren't proved, and would panic: a round's true situation fits its inscription, a notebook records only a question that could be asked, a round takes the question that's on its tablet, the chosen branch is in its plan, a step's question fits back on the tablet, and a copy is refused only for a coin or a piece.

That the English of the hints and of the Rules dialog matches the code has only been checked by reading.

## The code

| In site/src | |
|-|-|
| rules/ | The rules and their claims, with no vars or views. Start with logic.stet and round.stet, and for plans, plan.stet and judgment.stet. fairness.stet, walkthrough.stet, strategy.stet and rehearsal.stet are there only for their claims |
| game.stet, bench.stet, hand.stet | The state of play, a tablet with its Undo, and the piece that's being dragged |
| planning.stet, desk.stet | The state of the plans, and one plan with its chosen branch and its Undo |
| seals.stet, plans.stet | What's saved |
| views/, art/ | The panels and the drawings, each beside its style sheet |
| *.tests | The page's tests, whose shared steps are in player.tests and planner.tests |

It uses Stet's look, data table, tree view, undo history, icons, dialogs, menus, tabs, toasts and tooltips, and the drag helper of extra/sortable. It leaves these parts, which might have fitted.

- extra/sortable's lists and extra/tree_view draw rows, but a question has to read as one sentence, with pieces inside pieces. So the tree view draws only a plan.
- widgets/menus has a select for options that need markup. A piece's options are single words, so it uses the browser's own.
- widgets/shortcuts isn't needed, since there are no shortcuts. Everything that can be dragged can also be done with Tab and Enter.
