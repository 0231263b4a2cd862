# Notes

## Rules that must always hold
1. Every animal is counted once, as sold or as rejected.
2. A rejected animal earns nothing, not even a bonus.
3. Shrink is the contract's allowance for how the group was weighed, and is taken once.
4. The price slides only when the average weight after shrink is outside the agreed tolerance.
5. I'm never paid a price of zero or less, and being heavy never raises the price.
6. Net proceeds are the gross value less commission, freight and levies, plus VAT on the cattle,
   less VAT on the commission and the freight, less withholdings, and nothing else.
7. The scheduled payments add up to net proceeds exactly, for each lot and for the sale.
8. A lot is paid on the agreed dates, in the agreed shares to within a cent for each installment.
   If the VAT has `days`, the lot's VAT balance is paid whole on that day, and only the rest is
   shared.
9. A sound sale whose figures fit is never refused, and the reason for a refusal is true.
10. A class's shrink rule whose weighing matches no ticket and no rule for all classes is never
    passed over in silence.
11. In a list of payments that's read from my contract, no share is assumed beside one that I wrote
    down.
12. A figure written with a thousands mark is never settled as a thousandth of itself, whatever
    other columns the tickets have.
13. Each withholding is taken once for the sale, and its lots' shares add up to it exactly, each
    within a cent of its true share.
14. A bonus is in its lot's gross value exactly once, and never changes the price per kg.
15. A lot with no bonus has its value by weight as its gross value, and shows no bonus.
16. No two levies or withholdings are charged under names that differ only in capitals or outer
    spaces.

## Other rules
- The slide is measured from the edge of the tolerance, and not from the target, so the price
  doesn't jump when a lot is one kilogram outside it.
- A heavy lot gets less per kilogram, and a light lot gets more. A contract can't discount a light
  lot.
- With a steep slide a heavier lot can earn less in total, since the lower price applies to every
  kilogram. The contract is followed, and it can cap the slide. A slide that would leave no price at
  all is refused.
- A ticket has to say what its rejected animals weighed. The group's average isn't assumed, because
  rejects are seldom average.
- The breeder pays when a lot's costs exceed its value, as when all of it is rejected. Its net
  proceeds are negative, and are charged on the lot's payment dates. The same goes when withholdings
  take more than is left, since they aren't capped.
- Prices and costs are before VAT, and in one currency.
- VAT is worked out on each lot's rounded gross value and commission. The sale's VAT is the sum of
  its lots', and a withholding of `vat` has that sum as its base.
- A lot that lost money still bears its share of a withholding, if it has a base.
- An average that's exactly on the edge of the tolerance is inside it. The test uses the exact
  average of the lot's sold animals, and not the rounded one on the statement.
- Each figure is rounded once, with a half going away from zero: a ticket's shrink to 0.01 kg, the
  slide to four places, and to the cent a lot's value by weight, commission, each levy and each VAT,
  and each withholding of the sale.
- Cents that don't divide go to the installments that rounding cost the most, and in a tie to the
  one that's listed first. A withholding's go to the lots in the same way.
- Payments count calendar days, and don't move for weekends or holidays. Those on one date are merged.
- A lot that sells nothing still pays its freight and the levies that are by the lot. If it has a
  `bonus_per_head` above 0, it shows a bonus of 0.00.
- One problem refuses the whole sale, and only the first is reported. Besides a wrong head count,
  these are problems: a contract with no lots; a repeated ticket, lot, levy, withholding or shrink
  rule; a withholding that has a levy's name, or is of `vat` when there's no VAT; a class's shrink
  rule whose weighing is on no ticket and in no rule for all classes; and a ticket whose lot is
  unknown, whose class isn't its lot's, or that no shrink rule covers.
- Names other than levies' and withholdings' are compared exactly, so `a` and `A` are different
  lots. Spaces around a CSV cell are dropped, but they're refused outside a cell's quotes.
- In a levy's or a withholding's name, accents count, but not whether one was typed as part of its
  letter. The refusal shows the later of two names, or the withholding's if the other is a levy's.
- An unknown field in the contract is refused. An extra column in the tickets is ignored, unless it
  repeats a heading.
- A true weight such as `450.500` is refused as if it had a thousands mark, and has to be written
  `450.5`. `1900.500` is read.
- A weight, price or amount that could have a thousands mark is refused for that reason, ahead of
  anything that follows from its size or its number of places.
- A ticket that contradicts itself, as by rejecting more than it weighed or giving animals no
  weight, is refused for that and not for its average.
- A figure that doesn't fit in 64 bits of its smallest unit, or a payment after the year 9999, is
  refused. That covers the head, pay weight, gross value, costs, net proceeds and payments of each
  lot and of the sale, and each price. If the VAT has `days`, it covers each lot's VAT balance and
  the rest of its net proceeds. It also covers a slide's working figures: its target and its
  tolerance for the whole lot and, if the price slides, one kilogram for each animal and the change
  after any cap.
- Tickets may also be separated by tabs or bars, and then the decimal mark is a point.
