# Reviews

## 2027-01-07, at 7e09f71 (after the bonus per head)
**No bug was found.**

### What was tried
- 4,000 random sales through the built program, against a new model in exact fractions, with slides,
  rejects, bonuses, VAT, withholdings, losses and tied cents. The 3,792 that have a price agree to
  the cent, and their statements add up. The other 208 are refused for having none. The owner's 23
  cases pass too.
- The edges: a hundredth of a kilogram each side of a tolerance, the largest gain and loss that fit,
  and payments on and after 9999-12-31.
- About 200 odd files: thousands marks in weights, heads and bonuses, exponents, nulls, repeated and
  escaped fields, all four separators, byte-order marks, a note that looks like a ticket, the same
  file twice, and control characters in names. Also pipes, a link, a full disk, and tickets cut
  short at every byte.
- The library from another project, with tickets reversed and repeated, and a contract written as
  JSON and read back.
- Size: 200,000 lots, 500,000 tickets in one lot, 200,000 installments, or 50,000 levies or
  withholdings each take about 2 s or less. Time grows with tickets times shrink rules, but it takes
  200,000 and 20,000 of them to reach 10 s.

### For the owner to decide
None of these breaks a rule, but each settles with exit code 0 and no warning. The demo's true net
proceeds are 64,933,273.54.

1. **Tickets that are cut short in their last figure are settled.** Put the demo's ticket 1041 last,
   and end the file at `2,31` in place of `2,310` and a line end. It nets 65,570,344.56. Every cut
   that loses a ticket or a cell is refused. Should a file have to end its last line? Some sound
   files don't.
2. **No weight is too odd to be believed.** `1085` for `10850` on ticket 1043 makes cows of 45 kg,
   and nets 46,194,566.48. Giving a slide the whole lot's `target_kg` (8550 for 20 steers, with a
   tolerance of 10, a premium of 5 and no cap) takes a price of 3,100 to 43,662.50. Should a class
   have a range of weights?
3. **A class's shrink rule can still go unused by a slip.** Change the demo's rule for cows to
   `penned_overnight`, or its class to `heifer`. The cows lose 5% and not 7%, and the sale nets
   65,381,032.37. README.md warns of the weighing, but not of the class. Should the statement list
   the rules that weren't used?
4. **A levy with no amount is charged as 0,** as NOTES.md says. Leave the `percent` out of the
   demo's stamp tax, and it nets 65,660,854.85. Should it be refused?
5. **`parts` that were meant as percentages aren't checked,** as README.md says. `40` and `6`, for
   `40` and `60`, pay 87% on the first date.
6. **Only `read_contract` catches slips in a contract.** In code, `parts: 40` beside an installment
   with none pays 97.6% on the first date, as README.md warns. It doesn't warn that a caller's own
   `json.decode<Contract>` reads a `bonus_per_head` of `12.500` as 12.50, and skips a misspelled
   `freight`.
7. **A rejected animal gets no bonus.** This is the open question in NOTES.md. 20 steers at 12500,
   with 2 rejected, make 225,000.00. That follows SPEC.md, and looks right.
