// What the panels show. A round and a plan's chosen branch each give one, so a panel needn't know
// which it has.
import ./rules/notebook { Notebook }
import ./rules/round { Ending }
import ./rules/situation { Sphinx }
import ./rules/tablet { Tablet }

pub data Scene {
  notebook: Notebook,
  ending: Ending?,
  takes_questions: Bool,
  tablet: Tablet,
  addressed: Sphinx,
  hints_read: Int,
  offers_hints: Bool,
  offers_worked_answer: Bool,
}
