# Notes

## Rules that must always hold
1. Every animal is counted once, as sold or as rejected.
2. A rejected animal earns nothing.
3. Shrink is the contract's allowance for how the group was weighed, and is taken once.
4. The price slides only when the average weight after shrink is outside the agreed tolerance.
5. I'm never paid a price of zero or less, and being heavy never raises the price.
6. Net proceeds are the gross value less commission, freight and levies, plus VAT on the cattle,
   less VAT on the commission and the freight, less withholdings, and nothing else.
7. The scheduled payments add up to net proceeds exactly, for each lot and for the sale.
8. A lot is paid on the agreed dates, in the agreed shares to within a cent for each installment.
   If the VAT has `days`, the lot's VAT balance is paid whole on that day, and only the rest is
   shared.
9. A sound sale whose figures fit is never refused, and the reason for a refusal is true.
10. A class's shrink rule whose weighing matches no ticket and no rule for all classes is never
    passed over in silence.
11. In a list of payments that's read from my contract, no share is assumed beside one that I wrote
    down.
12. A figure written with a thousands mark is never settled as a thousandth of itself, whatever
    other columns the tickets have. A weight, price or amount that could have one is refused for
    that reason, ahead of anything that follows from its size or its number of places.
13. Each withholding is taken once for the sale, and its lots' shares add up to it exactly, each
    within a cent of its true share.
14. A lot's gross value is its value by weight plus any bonus, exactly once. A bonus is only for the
    animals sold, and never changes the price per kg. It's shown just if the lot's `bonus_per_head`
    is above 0, and is then 0.00 if nothing was sold.
15. No two levies or withholdings are charged under names that differ only in capitals or outer
    spaces. Accents count, but not whether one was typed as part of its letter. The refusal shows
    the later of two names, or the withholding's if the other is a levy's. All other names are
    compared exactly, so `a` and `A` are different lots.

## Other rules
- The slide is measured from the edge of the tolerance, and not from the target, so the price
  doesn't jump when a lot is one kilogram outside it.
- An average that's exactly on the edge of the tolerance is inside it. That goes by the exact
  average of the lot's sold animals, and not the rounded one on the statement.
- A heavy lot gets less per kilogram, and a light lot gets more. A contract can't discount a light
  lot. With a steep slide a heavier lot can earn less in total, since the lower price applies to
  every kilogram.
- A lot that sells nothing still pays its freight and the levies that are by the lot.
- The breeder pays when a lot's costs exceed its value, as when all of it is rejected. Its net
  proceeds are negative, and are charged on the lot's payment dates. The same goes when withholdings
  take more than is left, since they aren't capped, and a lot that lost money still bears its share
  if it has a base.
- All prices and costs are in one currency.
- VAT is worked out on each lot's rounded gross value and commission. The sale's VAT is the sum of
  its lots', and a withholding of `vat` has that sum as its base.
- Each figure is rounded once, with a half going away from zero: a ticket's shrink to 0.01 kg, the
  slide to four places, and to the cent a lot's value by weight, commission, each levy and each VAT,
  and each withholding of the sale.
- Cents that don't divide go to the installments that rounding cost the most, and in a tie to the
  one that's listed first. A withholding's go to the lots in the same way.
- Payments count calendar days, and don't move for weekends or holidays. Those on one date are
  merged.
- The figures that have to fit in 64 bits are the head, pay weight, gross value, costs, net proceeds
  and payments of each lot and of the sale, and each price. If the VAT has `days`, so do each lot's
  VAT balance and the rest of its net proceeds. So do a slide's working figures: its target and its
  tolerance for the whole lot and, if the price slides, one kilogram for each animal and the change
  after any cap.
- In the tickets, spaces around a cell are dropped, but they're refused outside a cell's quotes. A
  row of empty cells is skipped, and an extra column is refused if it repeats a heading.
- Of several slips in the tickets, a thousands mark or a broken row is reported first, then a ticket
  that contradicts itself or is outside the range, and then a row that can be read in two ways.
