// What the round and the plan share: the panels, the hints and the tablet's controls. The mode says
// which of the two they stand for.
import widgets/toasts
import ./bench { Bench }
import ./planning
import ./rounds
import ./rules/advice { hints }
import ./rules/draft { Draft, Spot }
import ./rules/pieces { Piece }
import ./rules/question { Question }
import ./rules/situation { Sphinx }
import ./rules/tablet { Aim, Refusal, Tablet }

pub table Mode | title: Str {
  round        | "Round"
  plan         | "Plan"
}

pub var mode = Mode.round

pub fn switch_to(wanted: Mode) { @mode = wanted }

// These three go by the mode, and so does app.stet's choice of panels. Nothing else needs to.
live scene = match @mode {
  :round => rounds.scene
  :plan => planning.scene
}

fn change_bench(change: fn(edit Bench)) {
  match @mode {
    :round => rounds.change_bench(change)
    :plan => planning.change_bench(change)
  }
}

fn set_hints_read(count: Int) {
  match @mode {
    :round => rounds.set_hints_read(count)
    :plan => planning.set_hints_read(count)
  }
}

pub live chamber = rounds.chamber
pub live notebook = @scene.notebook
pub live is_settled = @notebook.is_settled()
pub live ending = @scene.ending
pub live takes_questions = @scene.takes_questions
pub live tablet = @scene.tablet
pub live addressed = @scene.addressed
pub live question = if @takes_questions { @tablet.draft.question() } else { none }
pub live offers_hints = @scene.offers_hints
pub live offers_worked_answer = @scene.offers_worked_answer

// A hint that was read in the round stays open in the plan, but planning never changes the round.
pub live hints_read = max(rounds.scene.hints_read, @scene.hints_read)

pub fn read_hint() { set_hints_read(min(@hints_read + 1, hints(@chamber).size)) }

pub fn turn_to(sphinx: Sphinx) { change_bench(it => it.addressed = sphinx) }

pub fn add_piece(piece: Piece, aim: Aim = :bare_tablet) {
  change_tablet(it => it.add(piece, aim: aim))
}

pub fn remove_piece(spot: Spot) { change_tablet(it => it.remove(spot)) }

pub fn reword(spot: Spot, reworded: Draft) { change_tablet(it => it.reword(spot, reworded)) }

pub fn clear_tablet() { change_tablet(it => it.clear()) }

// Puts a whole question on the tablet, in place of what's there.
pub fn lay_out(whole: Question) {
  change_tablet(it => it.lay_out(whole))
  Window.focus("builder")
}

pub fn toggle_selection(spot: Spot) { change_tablet(it => it.toggle_selection(spot)) }

fn change_tablet(change: fn(edit Tablet) fails Refusal) {
  // Warnings would pile up, but only three plain toasts show at once.
  change_bench(it => it.change(change) catch refusal { toasts.show(excuse(refusal)) })
}

table excuse(refusal: Refusal) -> Str {
  :full         => "The tablet is full. Take a piece out first."
  :no_gap       => "There’s no gap for that. Add “and” or “or” first, or select the piece to replace."
  :no_such_spot => "That place is no longer on the tablet."
  :struck_out   => "That piece can’t be used in this chamber."
}
