// What the notebook says about the last thing that was done.
import ./gauge
import ./notebook { Figures }

pub type Refusal = off_strip | too_few_edges(Size) | notebook_full

// Each number is a reading's.
pub type Remark =
  | invitation
  | taken(number: Int, shown: Figures)
  | chosen(number: Int)
  | chosen_but_forgotten(number: Int)
  | deleted(number: Int)
  | refused(Refusal)

pub fn Remark.words(self) -> Text {
  match self {
    :invitation => "Drag a test line across the stripes, or click or tap for one from wall to wall."
    :taken(number, shown) => "Reading {number}: {shown.edges} edges in {shown.length} µm."
    :chosen(number) => "Reading {number} is the yellow line."
    :chosen_but_forgotten(number) => "The strip under reading {number} is forgotten."
    :deleted(number) => "Deleted reading {number}."
    :refused(refusal) => "Refused: {refusal.reason()}."
  }
}

fn Refusal.reason(self) -> Text {
  match self {
    :off_strip => "part of that line is off the frozen, remembered strip"
    :too_few_edges(edges) =>
      "a line has to cross at least {gauge.fewest_edges} edges, and that one crosses {edges}"
    :notebook_full =>
      "the notebook is full, with {notebook.most_entries} readings. Delete one first"
  }
}

// A refusal does, since its words take room from the table and could push that row out of sight.
pub fn Remark.scrolls_to_chosen_row(self) -> Bool {
  match self {
    :taken(_, _) | :chosen(_) | :chosen_but_forgotten(_) | :refused(_) => true
    :invitation | :deleted(_) => false
  }
}
