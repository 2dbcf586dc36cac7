// Why a pressure or a silica level is refused, in the words that the chemist sees.

// The checks run in these four stages, and the first one to fail gives the reason.
pub type Refusal =
  // 1. The text has to begin with a number. One like "1.2.3" only fails in the third stage.
  | not_a_number
  // 2. A unit beside it or in its label has to be known, and if it has both, they have to agree.
  | unknown_unit
  | two_units
  // 3. Its digits have to be clear, and to convert exactly to the table's unit.
  | unclear_comma
  | other_family
  | does_not_fit
  // 4. Nothing may put the result in doubt. These are tried in this order.
  | unknown_unit_cell(cell: Text)
  | rival_in_message(symbol: Text)
  | rival_hint(hint: Text)
  | unclear_point

pub fn Refusal.complaint(self) -> Text {
  match self {
    :not_a_number => "isn't a plain number of zero or more"
    :unknown_unit | :unknown_unit_cell(_) => "has an unknown unit"
    :two_units | :rival_hint(_) => "isn't in the unit that its label names"
    :unclear_comma => "has a comma that could mark thousands or decimals"
    :other_family => "can't be converted exactly to the table's unit"
    :does_not_fit => "is too large, or has more than 6 decimal places in the table's unit"
    :rival_in_message(symbol) => "has no unit, and may be in {symbol}"
    :unclear_point => "has a point that could mark thousands or decimals"
  }
}
