// Why a sale can't be settled. Each is a case where going on would mean guessing at someone's
// money.
import ./units { Class, Price }

pub type Problem =
  | no_lots
  | repeated_lot(lot: Text)
  | repeated_levy(levy: Text)
  | repeated_withholding(withholding: Text)
  | withholding_named_as_levy(withholding: Text)
  | withholding_without_vat(withholding: Text)
  | repeated_shrink_rule(weighing: Text)
  | stray_shrink_rule(weighing: Text, class: Class)
  | repeated_ticket(ticket: Text)
  | unknown_lot(ticket: Text, lot: Text)
  | wrong_class(ticket: Text, on_ticket: Class, on_lot: Class)
  | no_shrink_rule(ticket: Text, weighing: Text, class: Class)
  | head_mismatch(lot: Text, agreed: Int, counted: Int)
  | no_price_left(lot: Text, price: Price)
  | too_large

Problem is Shown {
  fn text(self) -> Text {
    match self {
      :no_lots => "the contract has no lots"
      :repeated_lot(lot) => "the contract has lot {lot} twice"
      :repeated_levy(levy) => "the contract has the levy \"{levy}\" twice"
      :repeated_withholding(name) => "the contract has the withholding \"{name}\" twice"
      :withholding_named_as_levy(name) =>
        "the contract has \"{name}\" as both a levy and a withholding"
      :withholding_without_vat(name) =>
        "the withholding \"{name}\" is of the VAT, but the contract has no vat"
      :repeated_shrink_rule(weighing) =>
        "the contract has two shrink rules for the same animals weighed \"{weighing}\""
      :stray_shrink_rule(weighing, class) =>
        "the shrink rule for class {class.name} has the weighing \"{weighing}\", "
          + "which is on no ticket and in no rule for all classes"
      :repeated_ticket(ticket) => "ticket {ticket} is given twice"
      :unknown_lot(ticket, lot) => "ticket {ticket} is for lot {lot}, which isn't in the contract"
      :wrong_class(ticket, on_ticket, on_lot) =>
        "ticket {ticket} is for class {on_ticket.name}, but its lot is {on_lot.name}"
      :no_shrink_rule(ticket, weighing, class) =>
        "ticket {ticket}: the contract has no shrink for class {class.name} weighed \"{weighing}\""
      :head_mismatch(lot, agreed, counted) =>
        "lot {lot} has {agreed} head in the contract, but {counted} sold or rejected"
      :no_price_left(lot, price) => "lot {lot}: the slide takes the price to {price} per kg"
      :too_large => "a figure is too large to work out exactly, or a payment is after the year 9999"
    }
  }
}
