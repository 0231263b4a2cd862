// Writes a settlement for the breeder to read, with enough figures to check it by hand.
import printf
import unicode
import ./lots { SettledLot }
import ./sale { Settlement }
import ./taxes { VatAmounts, Withheld }
import ./totals { Totals }

pub fn statement(settlement: Settlement) -> Text {
  var sections: List<Text> = ["Cattle sale of {settlement.sale_date}\n"]
  for lot in settlement.lots {
    sections.push(lot_heading(lot))
    if not lot.tickets.is_empty() { sections.push(ticket_table(lot)) }
    sections.push(proceeds_table(lot))
  }

  totals = settlement.totals
  sections.push("Whole sale: {head_count(totals.sold_head, totals.rejected_head)}\n")
  sections.push(totals_table(totals))
  sections.push("Payments by date\n")
  sections.push(figure_table(settlement.payments.map(payment => [
    "{payment.date}",
    figure(payment.amount),
  ])))
  sections.join("\n")
}

fn head_count(sold: Int, rejected: Int) -> Text { "{sold} sold, {rejected} rejected" }

fn lot_heading(lot: SettledLot) -> Text {
  name = "Lot {printf.replace_control_chars(lot.id)}, {lot.class.name}"
  unweighed = lot.rejected_head - lot.tickets.sum(weighed => weighed.ticket.rejected_head)
  note = if unweighed > 0 { " ({unweighed} before the scale)" } else { "" }
  "{name}: {head_count(lot.sold_head, lot.rejected_head)}{note}\n"
}

fn ticket_table(lot: SettledLot) -> Text {
  var rows: List<List<Text>> = [
    ["Ticket", "Head", "Scale kg", "Rejected", "Rejected kg", "Shrink %", "Shrink kg", "Pay kg"],
  ]
  for weighed in lot.tickets {
    ticket = weighed.ticket
    rows.push([
      ticket.id,
      "{ticket.head}",
      figure(ticket.kg),
      "{ticket.rejected_head}",
      figure(ticket.rejected_kg),
      figure(weighed.shrink_percent),
      figure(weighed.shrink_kg),
      figure(weighed.pay_kg),
    ])
  }

  unicode.format_table(rows, [:left, :right, :right, :right, :right, :right, :right, :right])
}

fn proceeds_table(lot: SettledLot) -> Text {
  var rows: List<List<Text>> = [["Pay weight, kg", figure(lot.pay_kg)]]
  if lot.average_kg is some(average) { rows.push(["Average, kg", figure(average)]) }
  if lot.price_per_kg != lot.agreed_price_per_kg {
    rows.push(["Agreed price per kg", figure(lot.agreed_price_per_kg)])
    rows.push(["Slide", figure(lot.price_per_kg - lot.agreed_price_per_kg)])
  }

  rows.push(["Price per kg", figure(lot.price_per_kg)])
  if lot.bonus is some(bonus) {
    rows.push(["Value by weight", figure(lot.gross - bonus)])
    rows.push(["Bonus", figure(bonus)])
  }

  rows.push(["Gross value", figure(lot.gross)])
  rows.push(["Commission", figure(-lot.costs.commission)])
  rows.push(["Freight", figure(-lot.costs.freight)])
  for levy in lot.costs.levies { rows.push([levy.name, figure(-levy.amount)]) }
  rows.append(tax_rows(lot.vat, lot.withholdings))
  rows.push(["Net proceeds", figure(lot.net)])
  for payment in lot.payments { rows.push(["  due {payment.date}", figure(payment.amount)]) }
  figure_table(rows)
}

fn totals_table(totals: Totals) -> Text {
  var rows: List<List<Text>> = [
    ["Pay weight, kg", figure(totals.pay_kg)],
    ["Gross value", figure(totals.gross)],
    ["Costs", figure(-totals.costs)],
  ]
  rows.append(tax_rows(totals.vat, totals.withholdings))
  rows.push(["Net proceeds", figure(totals.net)])
  figure_table(rows)
}

fn tax_rows(vat: VatAmounts?, withholdings: [Withheld]) -> List<List<Text>> {
  var rows = List<List<Text>>()
  if vat is some(amounts) {
    rows.push(["VAT on cattle", figure(amounts.cattle)])
    rows.push(["VAT on commission", figure(-amounts.commission)])
    rows.push(["VAT on freight", figure(-amounts.freight)])
  }

  for withheld in withholdings { rows.push([withheld.name, figure(-withheld.amount)]) }
  rows
}

fn figure_table(rows: [List<Text>]) -> Text { unicode.format_table(rows, [:left, :right]) }

fn figure<D: Decimal>(value: D) -> Text { value.text().with_commas() }
