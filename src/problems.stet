// Why a sale can't be settled. Each is a case where going on would mean guessing at someone's
// money.
import ./units { Class, Price }

pub type Problem =
  | wrong_class(ticket: Text, on_ticket: Class, on_lot: Class)
  | no_shrink_rule(ticket: Text, weighing: Text, class: Class)
  | head_mismatch(lot: Text, agreed: Int, counted: Int)
  | no_price_left(lot: Text, price: Price)

Problem is Shown {
  fn text(self) -> Text {
    match self {
      :wrong_class(ticket, on_ticket, on_lot) =>
        "ticket {ticket} is for class {on_ticket.name}, but its lot is {on_lot.name}"
      :no_shrink_rule(ticket, weighing, class) =>
        "ticket {ticket}: the contract has no shrink for class {class.name} weighed \"{weighing}\""
      :head_mismatch(lot, agreed, counted) =>
        "lot {lot} has {agreed} head in the contract, but {counted} sold or rejected"
      :no_price_left(lot, price) => "lot {lot}: the slide takes the price to {price} per kg"
    }
  }
}
