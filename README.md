# Cattle Sale Settlement

This is a Stet library, with a small command, that works out what a breeder is paid for a cattle
sale. You give it the contract and the scale tickets. It allows for shrink and rejected animals,
adjusts the price for weight, takes off the costs and taxes, and tells you the proceeds by lot and
by payment date. If the files don't agree or seem to have a slip, it refuses the sale and says why.

## Settle a sale
Here 20 steers are sold as one lot. Save their contract in this folder as `contract.json`:

```json
{
  "sale_date": "2027-01-07",
  "shrink": [{ "weighing": "off_pasture", "percent": 5 }],
  "commission_percent": 3,
  "payments": [{ "days": 30 }, { "days": 60 }],
  "lots": [{ "id": "A", "class": "steer", "head": 20, "price_per_kg": 3100, "freight": 140000 }]
}
```

They were weighed in two groups, and the buyer rejected one steer of 300 kg. Save their tickets as
`tickets.csv`:

```csv
ticket,lot,class,weighing,head,kg,rejected_head,rejected_kg
1,A,steer,off_pasture,12,5400,0,0
2,A,steer,off_pasture,8,3500,1,300
```

Build the command, and run it:

```sh
stet build
tmp/main contract.json tickets.csv
```

It prints this statement:

```text
Cattle sale of 2027-01-07

Lot A, steer: 19 sold, 1 rejected

Ticket  Head  Scale kg  Rejected  Rejected kg  Shrink %  Shrink kg    Pay kg
1         12  5,400.00         0         0.00      5.00     270.00  5,130.00
2          8  3,500.00         1       300.00      5.00     160.00  3,040.00

Pay weight, kg         8,170.00
Average, kg              430.00
Price per kg         3,100.0000
Gross value       25,327,000.00
Commission          -759,810.00
Freight             -140,000.00
Net proceeds      24,427,190.00
  due 2027-02-06  12,213,595.00
  due 2027-03-08  12,213,595.00

Whole sale: 19 sold, 1 rejected

Pay weight, kg       8,170.00
Gross value     25,327,000.00
Costs             -899,810.00
Net proceeds    24,427,190.00

Payments by date

2027-02-06  12,213,595.00
2027-03-08  12,213,595.00
```

With `--json` before the files, it prints the settlement as JSON instead.

There's a fuller sale in demo/, with two lots, a slide and levies. Its
[contract](demo/contract.json) and [tickets](demo/tickets.csv) give this
[statement](demo/statement.txt) and this [JSON](demo/settlement.json). The same sale
[with VAT and income tax](demo/taxed_contract.json) gives
[this statement](demo/taxed_statement.txt).

## The two files
Both files have to be UTF-8. Prices have up to four decimal places, and money, weights and
percentages have up to two. Write no thousands marks.

**The contract** is JSON. Fields in brackets may be left out.

| Field | What it holds |
|-|-|
| `sale_date` | The day that payments count from |
| `shrink` | Rules of `weighing` (your name for the conditions), [`class`] and `percent`. A rule for a class comes before one for all |
| `commission_percent` | A percentage of the gross value |
| [`levies`] | Each has a `name`, and adds up [`percent`] of gross, [`per_head`] sold and [`per_lot`]. Give at least one of the three, even if it's 0 |
| [`vat`] | `cattle_percent`, `commission_percent`, `freight_percent`, and [`days`] after the sale that the VAT balance is paid |
| [`withholdings`] | Each has a `name`, and takes a `percent` `of` `"gross"` or `"vat"` (the VAT on the cattle), above an [`exempt`] amount |
| `payments` | Each has `days` and [`parts`]. Shares are in proportion to the parts, which needn't add up to 100. In each list, give `parts` for every payment, or for none to have equal shares |
| `lots` | Each has an `id`, `class`, `head` delivered, `price_per_kg`, [`slide`], [`bonus_per_head`] sold, [`freight`] for the whole lot, [`rejected_unweighed`] head that never reached the scale, and its own [`payments`] |
| A lot's `slide` | `target_kg` and `tolerance_kg` for one animal after shrink, `discount_per_kg_over` and `premium_per_kg_under` (what the price moves for each kilogram beyond the tolerance), and [`max_change`] to the price. A `max_change` of 0 turns the slide off |

The classes are `steer_calf`, `heifer_calf`, `young_steer`, `steer`, `heifer`, `cow`, `young_bull`
and `bull`.

**The tickets** are CSV, with one row for each group that was weighed. Fill in all these columns.
They may be in any order, and other columns are ignored.

| Column | What it holds |
|-|-|
| `ticket` | The ticket's own name or number |
| `lot`, `class` | The `id` and the class of a lot in the contract |
| `weighing` | The conditions, by the name that the contract's shrink rules use |
| `head`, `kg` | The whole group on the scale, including any animals that were then rejected |
| `rejected_head`, `rejected_kg` | The part of the group that was rejected, or 0 |

The cells may be separated by commas, semicolons, tabs or bars. Between semicolons the decimal mark
is a comma, and otherwise it's a point.

## How the proceeds are worked out
For each lot, the program:

1. takes the rejected animals off each ticket, and then the shrink, which is an allowance for gut
   contents. What's left is the pay weight.
2. slides the price if the average pay weight is outside the slide's tolerance.
3. adds any bonus to the value by weight, which gives the gross value.
4. takes commission, freight and levies off the gross value.
5. adds and charges any VAT, and takes off the lot's share of any withholdings.
6. splits the net proceeds into dated payments.

[NOTES.md](NOTES.md) has the finer rules, such as how figures are rounded.

**A bonus** is paid for each animal of the lot that's sold, at `bonus_per_head`, which is before
VAT. A rejected animal gets none. The lot's gross value is its value by weight (the pay weight times
the price per kg, to the cent) plus its bonus. So commission, levies, VAT and withholdings are
worked out with the bonus included, and it's paid on the lot's terms. Only where `bonus_per_head` is
above 0 does the statement show "Value by weight" and "Bonus", and the JSON `bonus`, which is for
the whole lot. The sale's totals have the bonuses in their gross value, and don't show them apart.

**VAT** isn't included in prices or costs. Each lot is paid VAT on its gross value, and is charged
VAT on its commission and its freight. Levies bear none. Without `days`, all of a lot's net proceeds
are paid on its terms. With `days`, its VAT balance is paid whole on that day, even if it's 0, and
only the rest is split by its terms. The balance is the VAT on the cattle, less the VAT on
commission and freight, less withholdings of `vat`. One of the two may be a charge while the other
is a credit.

**A withholding** is worked out once for the whole sale, on what the sale's base exceeds `exempt`
by, and is then shared among the lots in proportion to their own bases. None lowers another's base.
`exempt` is allowed once for each sale, and other sales aren't known. So if another sale has used
some of an allowance, give only what's left of it.

The statement and the JSON show VAT only if the contract has it, and withholdings only if it has
some. In the JSON they're `vat` and `withholdings`, in each lot and in `totals`, and are never
negative.

## When a sale is refused
One problem stops the whole sale. The command then prints no settlement, and reports the first
problem that it finds.

| Exit code | What it means |
|-|-|
| 0 | The sale was settled |
| 1 | The files were read, but the sale can't be settled |
| 2 | The command line or a file can't be read |
| 3 | The settlement couldn't be written |

### A file is refused, with exit code 2, if:
- **It doesn't follow its format.** A field or a column may be missing or repeated, a field may be
  unknown, or a figure may be impossible, such as a negative freight or a percentage above 100.
- **A figure could have a thousands mark.** In either file, a figure with 1 to 999 before the point
  and exactly three places after it is refused, since `2.155` could mean 2155. If you do mean the
  decimals, write that price as `2.1550`, and a weight of `450.500` as `450.5`. Money never needs
  three places, so any amount of 1 or more that has exactly three is refused, such as a `freight`
  of `1250.000`. Percentages, names, prices such as `0.125` and `1500.125`, and weights such as
  `9000.500` are read as written.
- **A levy has nothing to charge,** because it gives none of `percent`, `per_head` and `per_lot`.
- **A list of payments gives `parts` for only some of them,** even if no lot is paid by that list.
- **A ticket contradicts itself,** as by rejecting more than it weighed, or by giving animals no
  weight. It has to say what its rejects weighed, since they're seldom of the group's average.
- **An animal is outside 20 to 1,500 kg.** Both ends are allowed, whatever its class. A ticket is
  refused, with its line, if the exact average before shrink of its sold animals, or of its rejected
  ones, is outside that range. A part with no animals is skipped. A slide's `target_kg` has to be in
  the range too.
- **A row of tickets can be read in two ways,** even if it's sound. That can only happen between
  commas, in a file that has an extra column and has `rejected_kg` before `rejected_head`. There a
  row is refused if `rejected_kg` and the next cell could be one figure with a thousands mark, and a
  number after `rejected_head` could be the head of rejects that weigh that much. Under the headings
  `rejected_kg,rejected_head,note`, the cells `21,001,50` could be 50 rejects of 21,001 kg, or one
  of 21 kg with the note `50`. Write `21001,50,` for the first, and `21.0,001,50` for the second.

### A sale is refused, with exit code 1, if:
- **The contract has no lots.**
- **A lot, a ticket or a shrink rule is given twice.**
- **Two levies or withholdings have the same name,** or a levy and a withholding do. Names that
  differ only in capitals (`Ó` and `ó` too) or in spaces at either end are the same name here.
  They're still shown as written.
- **A withholding is of `vat`, and the contract has no `vat`.**
- **A class's shrink rule has an unknown weighing,** which is on no ticket, of any class, and in no
  rule for all classes. It may be misspelled. Any other rule may go unused, so one contract can list
  every weighing.
- **A ticket doesn't match the contract.** Its lot may be unknown, its class may not be its lot's,
  or no shrink rule may cover it.
- **A lot's head count is wrong.** Its tickets and its `rejected_unweighed` have to add up to its
  `head`.
- **A slide takes a price to zero or less.**
- **A figure is too large, or a payment is after the year 9999.** Each figure has to fit in 64 bits
  of its smallest unit, which for money is about 92 quadrillion.

### Slips that aren't caught
- A shrink rule's weighing may be mistyped as another weighing of the sale, and a rule that names
  the wrong class just goes unused. So check each ticket's shrink on the statement.
- A wrong weight inside the range is believed, even in a file that's cut short in its last figure.

## The library
Add it to your project with `stet add THIS_FOLDER pampas/cattle_sale`.
[cattle_sale.stet](cattle_sale.stet) lists all that it offers. `settle(contract, tickets)` returns a
`Settlement`, or fails with a `Problem` (src/problems.stet). It reads no files and no clock.
`read_contract` and `read_tickets` read the two files' formats, and `statement` writes the
statement. This program prints `2027-02-06 25569200.00`:

```stet
import time
import pampas/cattle_sale { Contract, Installment, Lot, ShrinkRule, Ticket }

fn main() {
  contract = Contract {
    sale_date: time.Date { year: 2027, month: 1, day: 7 },
    shrink: [ShrinkRule { weighing: "off_pasture", percent: 5 }],
    commission_percent: 3,
    payments: [Installment { days: 30 }],
    lots: [Lot { id: "A", class: :steer, head: 20, price_per_kg: 3100, freight: 140_650 }],
  }

  ticket = Ticket { id: "1", lot: "A", class: :steer, weighing: "off_pasture", head: 20, kg: 9000 }
  for payment in cattle_sale.settle(contract, [ticket]).payments {
    Console.print("{payment.date} {payment.amount}")
  }
}
```

For taxes, give the `Contract` a `Vat` and a list of `Withholding`s. Each `SettledLot` and the
`Totals` then have `vat`, which is otherwise none, and `withholdings`, which is otherwise empty. For
a bonus, give a `Lot` a `bonus_per_head` above 0. Its `SettledLot` then has `bonus`, which is
otherwise none, and which its `gross` already includes.

A record's own rules, such as that a ticket rejects no more than it weighed, are checked when it's
made. The readers report a breach as an error, but code that builds such a record panics.

Only the readers refuse a thousands mark, an animal outside 20 to 1,500 kg, a levy with nothing to
charge, or a list that gives only some of its `parts`. In code, a `parts` that's left out is 1. **If
you decode a contract without `read_contract`, you lose its checks.** Your own
`json.decode<Contract>` reads a `bonus_per_head` of `12.500` as 12.50, and skips a misspelled
`freight`.

## What's proved, and what's tested
### Proved
These hold for every contract and list of tickets:

- `settle` never panics. It settles every sale that's sound and whose figures fit, and refuses every
  other. NOTES.md says which figures and dates have to fit. A sale is sound if:
  - it has a lot, and repeats no lot, ticket, levy, withholding or shrink rule
  - each lot has the right head count, and a price above zero after its slide
  - each ticket is for a lot of its own class, and has a shrink rule
  - each shrink rule's weighing is on a ticket, or in a rule for all classes
  - no withholding has a levy's name, or is of VAT when the contract has none.
- The reason that it gives for a refusal is true, and so are the names and figures in it.

These hold for every settlement that it returns, with figures rounded as NOTES.md says:

- It has the contract's sale date, and the contract's lots in order, with their names and classes.
- Each lot's sold and rejected animals add up to its head in the contract, and match its tickets and
  its unweighed rejects. Every ticket is in exactly one lot, which is of the ticket's class.
- Each ticket's shrink is the contract's for its conditions and class, and is taken once. A lot's
  average is its pay weight divided by the animals sold.
- The price is the agreed one unless the average weight after shrink is outside the tolerance, and
  then it moves by the contract's slide, up to any cap. It's always above zero. Being heavy never
  raises it, and being light never lowers it.
- Rejected animals earn nothing. A lot's gross value is the sold animals' weight after shrink times
  the price, plus any bonus, once.
- A lot has a bonus only if its `bonus_per_head` is above 0, and then always gets that amount for
  each animal sold. A bonus never changes the price per kg.
- Net proceeds are the gross value less commission, freight and levies, plus VAT on the cattle, less
  VAT on commission and freight, less withholdings. Each cost and each VAT is at the contract's
  rate.
- No lot is charged two levies or withholdings under the same name. Their names are compared by
  Stet's `unicode.name_key`, here and for a sound sale. That it ignores capitals and outer spaces is
  only tested.
- Each withholding is taken once for the sale, at its percent of what the sale's base exceeds
  `exempt` by. The lots' shares add up to it exactly, and are in proportion to their bases, to less
  than a cent. No share is negative, or more than the lot's own base.
- A lot is paid on its own terms, or else the contract's, on the days that they give and no others.
  Each day pays its agreed share, to within a cent for each installment that's due on it. If the
  amount being shared is above zero, no share is negative, and if it's below zero, none is positive.
- VAT with `days` is the one exception to those terms. The lot's whole VAT balance is paid on that
  day, and only the rest of its net proceeds is shared. So one payment may be a charge while another
  is a credit.
- The payments add up to net proceeds exactly, for each lot and for the sale.
- The sale's totals are the sums of its lots' figures. Its payments are the lots' payments, added up
  by date.

These hold for the command:

- It settles the contract and tickets just as they were read, and prints the statement or JSON that
  it made of that settlement. Whether the statement shows the right figures is only tested.
- The JSON reads back as the same settlement.
- Once it has accepted its command line, it exits with 0 only if the sale was settled and all the
  output was written.

### Where the proofs stop
The proofs start from a `Contract` and `Ticket`s that have already been read, so they don't say that
those match the files. They rely on what Stet's own library claims of decimals, dates and JSON. They
don't say which installments or lots get the odd cents, or which problem is reported when a sale has
several. Only `settle` is proved not to panic, and not the readers or the writers.
src/soundness.stet has the exact meanings of "sound" and "fit", and src/specs/lots.stet says what a
right lot is.

### Checked at run time
A record's own rules, such as that a percentage is at most 100, are checked whenever one is made.

### Only tested
- Who gets the odd cents is tested against a separate model, to the cent. The sales are generated,
  with their dates, classes, shrink, slides, bonuses, costs, VAT, withholdings and terms all drawn.
- Reading the two files is only tested, and so are the words of each error and refusal. That
  includes every reason above for refusing a file.
- Which of several problems is reported is partly tested. The readers' tests fix the order of their
  checks. A test in src/sale.tests fixes that a lot that's paid too late is reported before a later
  lot's wrong head count.
- The statement is only tested. The demos' and those in src/golden/ are compared whole. On generated
  sales, each lot's printed lines have to add up to its net proceeds, and its value by weight and
  bonus have to be the model's.
- The JSON's names and layout are only tested, and so are exit codes 1, 2 and 3.
- Both examples on this page are run as they're shown. test/readme.sh settles the first.
  test/library.sh adds the library to another project and runs the second there, and again with a
  bonus and with taxes.
- test/large.sh settles 200,000 tickets, plain, with taxes and with bonuses. A run takes under a
  second and up to 250 MB.

To check a change, run `stet prove --thorough` and then `stet test --thorough --scripts`.
