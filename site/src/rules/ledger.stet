// The rows of the table of situations.
import fields
import ./answers { choice_of }
import ./logic { is_consistent }
import ./notebook { Notebook }
import ./question { Question }
import ./situation { Nature, Situation, Sphinx }

// The natures are spelled out so that the table can sort by them. `note` is what the sphinx would
// say to the question on the tablet, or else which question ruled this situation out.
pub data Row {
  situation: Situation,
  asha: Nature,
  bast: Nature,
  cleo: Nature,
  is_possible: Bool,
  note: Text,
}

pub Row is fields.Fields

// The situations that remain come first, and then those that a reply has ruled out.
pub fn rows(notebook: Notebook, sphinx: Sphinx, question: Question?) -> List<Row> {
  claim every row in result { row.is_possible == notebook.remaining.has(row.situation) }
  claim every situation in notebook.remaining {
    any row in result { row.situation == situation }
  }

  // Each situation that the inscription admits has one row, and no other has any.
  claim every situation: Situation {
    result.any(row => row.situation == situation) == notebook.chamber.admits(situation)
  }

  claim result.all_distinct(row => row.situation)
  claim every row in result {
    [row.asha, row.bast, row.cleo] == Sphinx.all.map(her => row.situation.nature_of(her))
      and row.note == note_on(row.situation, notebook, sphinx, question)
  }

  ruled_out =
    notebook.chamber.situations().filter(situation => not notebook.remaining.has(situation))
  (notebook.remaining + ruled_out).map(situation => Row {
    situation,
    asha: situation.nature_of(:asha),
    bast: situation.nature_of(:bast),
    cleo: situation.nature_of(:cleo),
    is_possible: notebook.remaining.has(situation),
    note: note_on(situation, notebook, sphinx, question),
  })
}

fn note_on(situation: Situation, notebook: Notebook, sphinx: Sphinx, question: Question?) -> Text {
  claim if notebook.ruled_out_by(situation) is some(number) { result == "out at Q{number}" }
  claim if notebook.remaining.has(situation) {
    result
      == if question is some(asked) {
        match (
          is_consistent(situation, sphinx, asked, :ka),
          is_consistent(situation, sphinx, asked, :zu),
        ) {
          (true, true) => "KA or ZU"
          (true, false) => "KA"
          (false, true) => "ZU"
          (false, false) => "stumped"
        }
      } else {
        ""
      }
  }

  if notebook.ruled_out_by(situation) is some(number) { return "out at Q{number}" }
  asked = question else return ""
  match choice_of(situation, sphinx, asked) {
    :only(word) => word.title
    :either => "KA or ZU"
    :neither => "stumped"
  }
}
