// Guesses which bottle was filled, and when, from a docket's line that's left out or won't read.
// Holding one bottle too many only costs a sample, but one too few can give it to the wrong farm.
import ./cells { DateOrder, read_bottle }
import ./rows { Row }
import ./splitting { in_pieces, possible_splits }
import ./values { liters, moment }

// `at` is none if the line's time won't read.
pub data Held { at: Moment?, bottles: List<Text> }

pub fn held_by(row: Row, order: DateOrder) -> Held {
  var cells = bottle_cells(row, order)
  if in_pieces(row, order) is some(pieces) {
    // Splitting a cell in two can only move the bottle to the right.
    cells += pieces.from_column(:bottle)
    if not row.fit().is_good() { cells += bottle_cells(pieces, order) }
  }

  at = possible_splits(row, order)
    .filter_map(split => some(moment(split, :collected, order)) catch _ { none })
    .first()

  // Cells keep their quotes if the line's don't pair up.
  bottles = Set.of(cells.map(cell => read_bottle(cell.replace("\"", "")))).keys()
  Held { at, bottles: bottles.filter(it => not it.is_empty()) }
}

fn bottle_cells(row: Row, order: DateOrder) -> List<Text> {
  if not row.has(:bottle) { return row.cells }
  match row.fit() {
    :short | :exact => row.all(:bottle)
    :padded if makes_sense(row, order) => row.all(:bottle)
    // A decimal comma before the bottle moves it along, and leaves the rest making sense.
    :spare_commas if makes_sense(row, order) => row.from_column(:bottle)
    // Even a blank cell too many may have been pushed there, if the others make no sense.
    :padded | :spare_commas | :overfull => row.cells
  }
}

fn makes_sense(row: Row, order: DateOrder) -> Bool {
  _ = (moment(row, :collected, order), liters(row)) catch _ { return false }
  true
}
