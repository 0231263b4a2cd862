// The tests of thousands marks and of a target's range are beside those modules.
import ./costs { Levy }
import ./payments { Parts, Terms }
import ./reading {
  contract_error, error_after_adding, error_after_replacing, vat_field, withholdings_field,
}
import ./samples { demo_contract }
import ./units { Money, Percent }

// Fields and their figures

test "a misspelled field is refused" {
  expect error_after_replacing("freight", "frieght").contains("frieght isn't allowed here")
}

test "a contract's figures are checked as they're read" {
  expect error_after_replacing("4200", "0") == `"lots[0].price_per_kg": must be more than 0`
  expect error_after_replacing("850000", "-1") == `"lots[0].freight": can't be negative`
  expect error_after_replacing(`"percent": 7`, `"percent": 100`)
    == `"shrink[1].percent": must be at least 0 and less than 100`
  expect error_after_replacing(`"parts": 40`, `"parts": 0`)
    == `"lots[1].payments[0].parts": must be at least 1`
  expect error_after_replacing(`[{ "days": 30 }, { "days": 60 }, { "days": 90 }]`, "[]")
    == `"payments": needs at least one payment`
  expect error_after_replacing(`"rejected_unweighed": 1`, `"rejected_unweighed": 26`)
    == `"lots[1]": rejected_unweighed is more than the lot's head`
}

test "a contract is never rounded or guessed at" {
  (from, to, message) = each(
    ("850000", `850000, "freight": 1`, `"lots[0].freight": appears twice`),
    ("850000", "850000.0005", `"lots[0].freight": must have at most 2 digits after the point`),
    ("850000", "null", `"lots[0].freight": is null`),
    ("2027-01-07", "2027-02-30", `"sale_date": must be a date, such as 2026-01-02`),
    (`"head": 60`, `"head": 0`, `"lots[0]": a lot needs at least one animal`),
    (`"days": 7`, `"days": -1`, `"lots[1].payments[0].days": can't be negative`),
    (`"target_kg": 180`, `"target_kg": 0`, `"lots[0].slide": target_kg must be more than 0`),
    (`_over": 8`, `_over": -8`, `"lots[0].slide.discount_per_kg_over": can't be negative`),
    (`_percent": 3`, `_percent": 100.01`, `"commission_percent": must be from 0 to 100`),
    (`"id": "A"`, `"id": " "`, `"lots[0].id": can't be blank`),
  )
  expect error_after_replacing(from, to) == message
}

test "a bonus per head follows the rules for money" {
  (bonus, message) =
    each(("-1", "can't be negative"), ("0.005", "must have at most 2 digits after the point"))
  expect error_after_replacing("850000", `850000, "bonus_per_head": ` + bonus)
    == `"lots[0].bonus_per_head": ` + message
}

test "VAT needs all three rates, each a percentage" {
  (from, to, message) = each(
    (`"cattle_percent": 10.5, `, "", `"vat.cattle_percent": is needed`),
    (`"commission_percent": 21, `, "", `"vat.commission_percent": is needed`),
    (`, "freight_percent": 27`, "", `"vat.freight_percent": is needed`),
    ("10.5", "100.01", `"vat.cattle_percent": must be from 0 to 100`),
    ("21", "-1", `"vat.commission_percent": must be from 0 to 100`),
    ("27", "27.005", `"vat.freight_percent": must have at most 2 digits after the point`),
  )
  expect error_after_adding(vat_field.replace(from, to)) == message
}

test "the VAT's days follow the rules for days" {
  (days, message) = each(
    ("0", "accepted"),
    ("-1", `"vat.days": can't be negative`),
    ("1.000", `"vat.days": must be a whole number, without a point`),
  )
  expect error_after_adding(vat_field.replace("27", `27, "days": ` + days)) == message
}

test "a withholding's fields follow the rules for names, percentages and money" {
  (from, to, message) = each(
    ("Tax", " ", `"withholdings[0].name": can't be blank`),
    ("2", "101", `"withholdings[0].percent": must be from 0 to 100`),
    (`"percent": 2, `, "", `"withholdings[0].percent": is needed`),
    (`"of": "gross", `, "", `"withholdings[0].of": is needed`),
    ("gross", "net", `"withholdings[0].of": must be gross or vat`),
    ("500", "-1", `"withholdings[0].exempt": can't be negative`),
    ("500", "0.005", `"withholdings[0].exempt": must have at most 2 digits after the point`),
    (`, "exempt": 500`, "", "accepted"),
  )
  expect error_after_adding(withholdings_field.replace(from, to)) == message
}

// Levies

// The parts that a levy gives, which are often 0.
type Small = Int where 0 <= it <= 2
data DrawnLevy { percent: Small?, per_head: Small?, per_lot: Small? }

test "each levy is read as written, and only if it gives something to charge" (
  drawn: [DrawnLevy; 3],
) {
  var levies = List<Text>(), expected = List<Levy>(), empty = List<Int>()
  for at, levy in drawn {
    var fields: List<Text> = ["\"name\": \"{at}\""]
    if levy.percent is some(given) { fields.push("\"percent\": {given}") }
    if levy.per_head is some(given) { fields.push("\"per_head\": {given}") }
    if levy.per_lot is some(given) { fields.push("\"per_lot\": {given}") }
    if fields.size == 1 { empty.push(at) }
    levies.push("\{ {fields.join(", ")} }")
    expected.push(Levy {
      name: "{at}",
      percent: Percent.units(100 * (levy.percent else 0)),
      per_head: Money.units(100 * (levy.per_head else 0)),
      per_lot: Money.units(100 * (levy.per_lot else 0)),
    })
  }

  text = `{ "sale_date": "2027-01-07", "shrink": [], "commission_percent": 3, "lots": [], `
    + `"payments": [{ "days": 30 }], "levies": [`
    + levies.join(", ")
    + "] }"
  if empty.first() is some(at) {
    expect contract_error(text) == "\"levies[{at}]\": give percent, per_head or per_lot"
  } else {
    expect read_contract(text).levies == expected
  }
}

// The parts of payments

test "a mixed list is refused even if no lot is paid by it, and each list is judged alone" {
  own_terms =
    demo_contract.replace(`"freight": 850000`, `"payments": [{ "days": 1 }, { "days": 2 }]`)
  expect read_contract(own_terms).lots.map(lot => (lot.payments else []).map(each => each.parts))
    == [[1, 1], [40, 60]]
  expect read_contract(own_terms.replace(`"days": 60`, `"days": 60, "parts": 1`)) fails json.Error {
    path: "payments",
    ..,
  }

  expect error_after_replacing(`"freight": 850000`, `"payments": null`) == "accepted"
}

// The parts that a list of payments gives. Long lists would nearly all be mixed, so `gives` draws
// the other two kinds as often.
type Gives = every_part | no_parts | only_some
data DrawnPayment { parts: Parts, is_given: Bool }
data DrawnList { gives: Gives, first: DrawnPayment, others: List<DrawnPayment> }

fn DrawnList.parts(self) -> List<Parts?> {
  ([@first] + @others).map(payment => match @gives {
    :every_part => some(payment.parts)
    :only_some if payment.is_given => some(payment.parts)
    else => none
  })
}

fn DrawnList.is_mixed(self) -> Bool {
  @parts().any(parts => parts is none) and @parts().any(parts => parts is not none)
}

fn DrawnList.json(self) -> Text {
  payments = @parts().map(parts => if parts is some(given) {
    `{ "days": 30, "parts": ` + "{given} }"
  } else {
    Text(`{ "days": 30 }`)
  })

  "[{payments.join(", ")}]"
}

// The shares are the ones that were written, or else they're all equal.
fn DrawnList.is_read_as(self, terms: Terms) -> Bool {
  written = @parts().filter_map(parts => parts)
  shares = terms.map(installment => installment.parts)
  shares.size == @parts().size
    and if written.is_empty() { shares.all(share => share == 1) } else { shares == written }
}

test "no share is assumed beside a written one, in any list of payments" (
  usual: DrawnList,
  by_lot: List<DrawnList?>,
) {
  var lots = List<Text>(), mixed = List<Text>()
  if usual.is_mixed() { mixed.push("payments") }
  for at, list in by_lot {
    payments = if list is some(given) { `, "payments": ` + given.json() } else { "" }
    lots.push(`{ "id": "A", "class": "cow", "head": 1, "price_per_kg": 1` + payments + " }")
    if list?.is_mixed() == true { mixed.push("lots[{at}].payments") }
  }

  text = `{ "sale_date": "2027-01-07", "shrink": [], "commission_percent": 3, `
    + "\"payments\": {usual.json()}, \"lots\": [{lots.join(", ")}] }"
  contract = read_contract(text) catch e {
    expect mixed.any(list => "{e}" == "\"{list}\": give parts for every payment, or for none")
    return
  }

  expect usual.is_read_as(contract.payments)
  for at, list in by_lot {
    if list is some(given) { expect given.is_read_as(contract.lots[at].payments else []) }
  }
}

// Which slip is reported

test "a contract's slips are reported in a fixed order" {
  slips = [
    ("620000", "620.000", "could have a thousands mark"),
    ("2150.50", "0", "must be more than 0"),
    (`, "percent": 1.05`, "", "give percent, per_head or per_lot"),
    (`"days": 90`, `"days": 90, "parts": 1`, `"payments": give parts`),
    (`"target_kg": 180`, `"target_kg": 10800`, "since it's for one animal"),
    (`, "parts": 60`, "", `"lots[1].payments": give parts`),
  ]
  first = each(0..slips.size)
  var text = Text(demo_contract)
  for (from, to, _) in slips[first..] { text = text.replace(from, to) }
  expect contract_error(text).contains(slips[first].2)
}
