# Three Sphinxes, Two Words

A logic puzzle, as a web page of HTML and SVG. Three sphinxes sit between two doors. One is truthful, one lies and one answers on a whim. They say only KA and ZU, and you don't know which means yes. Behind one door is an oasis, and behind the other are crocodiles.

1. Click or drag pieces to build a question, such as *If I asked you “Is Bast whimsical?”, would you say KA?*
2. The table shows what she'd say in each situation that's still possible, and a forecast shows what each reply would prove. When you like what you see, spend a coin and ask.
3. Open a door. The page tells you whether that was proof or luck.

There are seven chambers, each with two hints and a worked answer. The last two turn on stumping a sphinx on purpose. A proof earns a seal, which your browser keeps. A round that's under way isn't kept over a reload.

It's written in Stet, whose pages are experimental, and it has been tried only in Chromium. It needs Node 22.15 or later.

    stet run --watch    # serves the page
    stet prove          # proves the claims
    stet test           # runs the tests, a few of them in Chromium

## The rules that it keeps

- Each question is evaluated in every remaining situation, and the true one is never discarded.
- A question with no consistent answer stumps the sphinx, and is refunded.
- A win is proved only when all the remaining situations share the same safe door.
- A piece that's struck out in a chamber doesn't lift when it's dragged, and trying changes nothing. It can't get into a question in any other way, so no sphinx there ever hears it.
- Any question that fits on the tablet and uses only the chamber's own pieces can be asked, while there's a coin left and no door is open.

Three chambers lack some pieces, and the other four have them all.

| Chamber | Struck out |
|-|-|
| The Quarry | “your answer is…”, “exactly when” and “what would she say if asked” |
| The Silence | “your answer is…” |
| The Serpent | “what would she say if asked” |

SPEC.md leaves these open, and this is how they were decided.

- A word is *consistent* if, supposing that she says it, it's the truth from the truthful sphinx or a lie from the liar. If both words are, she picks one at random. The whimsical sphinx always picks at random, so she's never stumped.
- Nobody can foretell a random pick. A question that turns on one has no consistent answer, unless the rest settles it, as “false and …” does. Each “if I asked” is a separate asking, with a pick of its own.
- A sphinx who'd be stumped wouldn't say either word. Inside “if I asked Bast”, “you” means Bast.
- Being stumped is evidence, so it strikes out the situations in which she would have answered.
- A question has at most 16 pieces.
- If you change chamber in the middle of a drag, and drop a piece where it's struck out, the tablet refuses it and says why.

## What's proved

These hold for every question, however deeply it's nested. What a question means is defined in [logic.stet](site/src/rules/logic.stet).

- A sphinx gives only a consistent answer, and is stumped exactly when there's none.
- A situation remains exactly if it fits the chamber's inscription and every reply so far, and the true one always remains.
- An answer costs one coin, and a stumped sphinx costs none. A question is refused only when the coins are gone, a door has been opened, or it has a piece that's struck out in the chamber.
- No sphinx hears a question with a piece that's struck out in her chamber, and no tablet holds a piece that's struck out in the chamber that it was made for.
- Only the first door that's opened counts. It loses exactly if it's the unsafe one, and is called proved exactly if it's safe in every remaining situation.
- As a check on the definition itself: to a question that doesn't mention anyone's answer, the truthful sphinx tells the truth and the liar lies. Putting it inside “If I asked you…, would you say KA?” gets KA from either of them exactly when it's true.

The proofs are about calls that return, and about the rules rather than the page.

## What's only tested

- That every chamber can be won by proof, with its own coins and pieces. The worked answer is played against every deal and every whim.
- Building a question from pieces, and its English wording. That includes the tablet's taking every question that fits and uses only the chamber's own pieces.
- Which pieces each chamber lacks, that the page gives each chamber its own tablet, and that a struck-out piece doesn't lift.
- That the forecast includes the reply that comes, and that no situation is counted twice.
- All that the page shows and does, including the table, the forecast, the verdict, the dealing, dragging, Undo, the seals and the fit on a phone.

That the English of the inscriptions and hints matches the code has only been checked by reading.

## The code

| In site/src | |
|-|-|
| rules/ | The rules and their claims, with no vars or views. Start with logic.stet and round.stet |
| game.stet, hand.stet, seals.stet | The state of play, the piece that's being dragged, and what's saved |
| views/, art/ | The panels and the drawings, each beside its style sheet |
| *.tests | The page's tests, whose shared steps are in player.tests |

It uses Stet's look, data table, undo history, icons, dialogs, tabs, toasts and tooltips, and the drag helper of extra/sortable. It leaves these parts, which might have fitted.

- extra/sortable's lists and extra/tree_view draw rows, but a question has to read as one sentence, with pieces inside pieces.
- widgets/menus has a select for options that need markup. A piece's options are single words, so it uses the browser's own.
- widgets/shortcuts isn't needed, since there are no shortcuts. Everything that can be dragged can also be done with Tab and Enter.
