// Tells when a figure's thousands mark could pass for its decimal mark, and what to write instead.
import error

// The kinds of figure that can have both marks. A whole number can't have either, and a percentage
// is never in the thousands.
pub type Quantity = weight | money | price

// Whether a figure is written like 10.850, which a breeder may well mean as 10850.
// Money never needs a third place, so for it that includes 1250.000.
pub fn could_be_marked(figure: Str, quantity: Quantity) -> Bool {
  [whole, decimals] = figure.trim().split_in(ascii_set(".,")).list() else return false
  thousands = whole.to_int() else return false
  has_three_places = decimals.size == 3 and decimals.parse_digits(10) is not none
  has_three_places and thousands >= 1 and (thousands <= 999 or quantity is :money)
}

// Why a figure is refused, with how to write each of its meanings. It's none if there's only one.
pub fn refusal(figure: Str, quantity: Quantity) -> error.Sentence? {
  if not could_be_marked(figure, quantity) { return none }

  advice: error.Sentence = if figure.ends_with("0") {
    "drop the last 0 of the decimals"
  } else if quantity is :price {
    "add a 0 after the decimals"
  } else {
    "give at most 2 decimal places"
  }

  reason: error.Sentence = "could have a thousands mark. Leave that out, or {advice}"
  reason
}
