// The rules, in a dialog.
import icons { Icon }
import widgets/dialog
import ../rules/plan { max_steps }

pub view Help() {
  var is_open = false

  <button class="ghost" on.click={@is_open = true}><Icon name={icons.scroll_text}/>"Rules"</button>
  if @is_open {
    <dialog.Dialog class="rules" aria-label="The rules" on.close={@is_open = false}>
      <h2 tabindex="-1" autofocus>"The rules"</h2>
      <Rules/>
      <button class="primary" on.click={@is_open = false}>"Back to the sphinxes"</button>
    </dialog.Dialog>
  }
}

view Rules() {
  <Rule title="The sphinxes">
    "One always tells the truth, one always lies, and the whimsical one ignores your question and "
    "picks a word at random. They know each other, and they know the safe door. Of KA and ZU, one "
    "means yes and the other no."
  </Rule>
  <Rule title="Building a question">
    "Click a piece to put it in the next gap, or drag it where you like. A link wraps whatever it "
    "lands on, and a fact replaces it. Select a piece by its dot to send the next one there. "
    "Inside “if I asked Bast…”, “you” means Bast."
  </Rule>
  <Rule title="The table">
    "It lists every situation that could be the true one, and what she’d say in each. Her reply "
    "strikes out those where she couldn’t have given it."
  </Rule>
  <Rule title="Stumping a sphinx">
    "If neither word would be true to her nature, she’s stumped. A paradox can do that, and so "
    "can a question that turns on a choice not yet made, such as a whim. You get your coin back, "
    "and her silence is evidence too. If both words would do, she picks one at random. The "
    "whimsical sphinx is never stumped."
  </Rule>
  <Rule title="Proof or luck">
    "Click a door to end the game. It’s proof only if that door is safe in every situation that "
    "remains, and only proof wins a round the chamber’s seal."
  </Rule>
  <Rule title="Writing a plan">
    "Under Plan there’s no deal: you say what you’d do after every reply. Choose a branch, and put "
    "a door or a question there. A question is a step, and has a branch for each reply that could "
    "come. KA and ZU cost a coin, a stump is free, and a plan holds up to {max_steps} steps. Changing a "
    "step keeps what’s under each reply that can still come. Your round waits as you left it."
  </Rule>
  <Rule title="Copying a plan">
    "“Copy a plan from…” replaces this chamber’s plan with another’s, and drops what’s under a "
    "reply that can’t come here. It’s refused if the rest needs a piece that’s struck out here, or "
    "more coins than you have. One Undo takes a copy back."
  </Rule>
  <Rule title="Gold seals">
    "A plan is judged over every deal and every random pick. If its chance of proof is 1, it’s "
    "sure, and earns a gold seal, which no round can. Its size is the total of the pieces in its "
    "questions, and the chamber remembers your smallest. Your browser keeps plans and seals, but "
    "not a round."
  </Rule>
}

view Rule(title: Str, children: view()) {
  <div><h3>{title}</h3><p>children()</p></div>
}
