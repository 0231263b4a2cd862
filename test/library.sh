#!/bin/sh
# Adds the library to a new project, as a caller would, and runs README.md's example there.
set -eu

library=$(cd "$(dirname "$0")/.." && pwd)
stet new caller tool empty
cd caller
stet add "$library" pampas/cattle_sale
sed -n '/^```stet$/,/^```$/p' "$library/README.md" | grep -v '^```' > src/main.stet
[ "$(stet run src/main.stet)" = '2027-02-06 25569200.00' ]

# The same sale with a bonus.
sed -e 's/freight:/bonus_per_head: 12_500, &/' -e 's/\.payments {/.lots {/' \
  -e 's/{payment.date} {payment.amount}/{lot.bonus else 0} {lot.net}/' \
  -e 's/for payment/for lot/' src/main.stet > bonus
mv bonus src/main.stet
[ "$(stet run src/main.stet)" = '250000.00 25811700.00' ]

# The same sale with VAT and a withholding, through each of the types that they add.
cat > src/main.stet <<'END'
import time
import pampas/cattle_sale {
  Base, Contract, Installment, Lot, ShrinkRule, Ticket, Vat, VatAmounts, Withheld, Withholding,
}

fn main() {
  contract = Contract {
    sale_date: time.Date { year: 2027, month: 1, day: 7 },
    shrink: [ShrinkRule { weighing: "off_pasture", percent: 5 }],
    commission_percent: 3,
    vat: Vat { cattle_percent: 10.5, commission_percent: 21, freight_percent: 21, days: 45 },
    withholdings: [Withholding { name: "Income tax", percent: 2, of: Base.gross, exempt: 5000 }],
    payments: [Installment { days: 30 }],
    lots: [Lot { id: "A", class: :steer, head: 20, price_per_kg: 3100, freight: 140_650 }],
  }

  ticket = Ticket { id: "1", lot: "A", class: :steer, weighing: "off_pasture", head: 20, kg: 9000 }
  settlement = cattle_sale.settle(contract, [ticket])
  vat: VatAmounts = settlement.totals.vat else panic("the contract has VAT")
  withheld: Withheld = settlement.lots[0].withholdings[0]
  Console.print("{vat.cattle} {withheld.amount} {settlement.payments.map(each => each.amount)}")
}
END
[ "$(stet run src/main.stet)" = '2783025.00 530000.00 [25039200.00, 2586507.00]' ]
