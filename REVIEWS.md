# Reviews
The owner has answered all the questions below. An animal outside 20 to 1,500 kg, money with three
places, a levy with nothing to charge and a tax under two names that look the same are now refused.
All else stays as it was. README.md and NOTES.md have today's rules.

## 2027-01-07, at 7e09f71 (after the bonus per head)
**No bug was found.**

### What was tried
- 4,000 random sales through the built program, against a new model in exact fractions, with slides,
  rejects, bonuses, VAT, withholdings, losses and tied cents. The 3,792 that have a price agree to
  the cent, and their statements add up. The other 208 are refused for having none. The owner's 23
  cases pass too.
- The edges: a hundredth of a kilogram each side of a tolerance, the largest gain and loss that fit,
  and payments on and after 9999-12-31.
- About 200 odd files: thousands marks in weights, heads and bonuses, exponents, nulls, repeated and
  escaped fields, all four separators, byte-order marks, a note that looks like a ticket, the same
  file twice, and control characters in names. Also pipes, a link, a full disk, and tickets cut
  short at every byte.
- The library from another project, with tickets reversed and repeated, and a contract written as
  JSON and read back.
- Size: 200,000 lots, 500,000 tickets in one lot, 200,000 installments, or 50,000 levies or
  withholdings each take about 2 s or less. Time grows with tickets times shrink rules, but it takes
  200,000 and 20,000 of them to reach 10 s.

### For the owner to decide
None of these breaks a rule, but each settles with exit code 0 and no warning. The demo's true net
proceeds are 64,933,273.54.

1. **Tickets that are cut short in their last figure are settled.** Put the demo's ticket 1041 last,
   and end the file at `2,31` in place of `2,310` and a line end. It nets 65,570,344.56. Every cut
   that loses a ticket or a cell is refused. Should a file have to end its last line? Some sound
   files don't.
2. **No weight is too odd to be believed.** `1085` for `10850` on ticket 1043 makes cows of 45 kg,
   and nets 46,194,566.48. Giving a slide the whole lot's `target_kg` (8550 for 20 steers, with a
   tolerance of 10, a premium of 5 and no cap) takes a price of 3,100 to 43,662.50. Should a class
   have a range of weights?
3. **A class's shrink rule can still go unused by a slip.** Change the demo's rule for cows to
   `penned_overnight`, or its class to `heifer`. The cows lose 5% and not 7%, and the sale nets
   65,381,032.37. README.md warns of the weighing, but not of the class. Should the statement list
   the rules that weren't used?
4. **A levy with no amount is charged as 0,** as NOTES.md says. Leave the `percent` out of the
   demo's stamp tax, and it nets 65,660,854.85. Should it be refused?
5. **`parts` that were meant as percentages aren't checked,** as README.md says. `40` and `6`, for
   `40` and `60`, pay 87% on the first date.
6. **Only `read_contract` catches slips in a contract.** In code, `parts: 40` beside an installment
   with none pays 97.6% on the first date, as README.md warns. It doesn't warn that a caller's own
   `json.decode<Contract>` reads a `bonus_per_head` of `12.500` as 12.50, and skips a misspelled
   `freight`.
7. **A rejected animal gets no bonus.** This is the open question in NOTES.md. 20 steers at 12500,
   with 2 rejected, make 225,000.00. That follows SPEC.md, and looks right.

## 2027-01-07, at eb85f76 (a second look, where the first didn't)
**No bug was found.**

### What was tried
- 1,000 random taxed sales, with slides, bonuses, rejects and sale dates up to 2109. Every weight,
  price, amount and date on each statement is the JSON's. Shuffling the lots, tickets, shrink rules
  and terms leaves the totals alone. One more rejected animal on a ticket changes no payment.
- Tickets as spreadsheets and scales write them: 32 spellings of a weight under each separator,
  headings that nearly repeat, blank, short and shifted rows, stray quotes, `sep=;`, CR line ends,
  UTF-16 and Latin-1. Contracts with odd dates, figures in quotes and values of the wrong shape.
  Each is read as written or refused, apart from case 1 below.
- Names with accents, wide letters, invisible marks and direction overrides.
- The command line, odd file names, a closed, read-only or size-limited output, another time zone,
  and the program's own output as its input.
- From another project: a slide, a levy, a lot's own terms, matching on a `Problem`, the readers'
  messages, and a statement from a settlement that was saved as JSON.
- Sizes that multiply: 2,000 lots with 500 levies, withholdings or installments, 100,000 tied lots,
  a million blank rows, 100,000 columns, and a figure of ten million digits. Each takes under 2 s.

### For the owner to decide
These add to the seven above. Each settles with exit code 0 and no warning. The demo's true net
proceeds are 64,933,273.54, and the taxed demo's are 70,082,448.74.

1. **An extra column can swallow the end of a figure that has a comma.** Add a last column `note` to
   the demo's tickets, and type ticket 1043 with no note, as
   `1043,B,cow,off_pasture,24,10850,3,1,240`. The three rejects then weigh 1 kg, and the note is
   `240`. It nets 64,934,054.58, where `1240,` nets 62,556,455.18. Without the extra column the row
   is refused. This is the nearest thing to a breach of rule 12 in NOTES.md. It isn't counted as
   one, since README.md asks for every column, and a sound file could have the very same bytes. A
   range of weights for each class (question 2 above) would catch it.
2. **Two kinds of thousands mark get past the check.** A tool that saves the contract again may turn
   a price of `2.150`, which is refused, into `2.15`. On lot B that nets 44,133,303.86. And lot A's
   `freight` as `1250.000`, with only its last mark, is read as 1,250.00, as README.md says. Should
   money with exactly three places always be refused, since it never needs them?
3. **One tax can be charged twice under names that look the same.** In the taxed demo, a 2% levy
   named `Income tax` is refused. With a space after it, or as `income tax`, it's charged beside the
   withholding, and nets 68,696,579.56. The space doesn't show on the statement. Should the check
   for repeats ignore case and outer spaces?
4. **A `max_change` of 0 turns the slide off,** though it could be meant as "no cap". The demo then
   nets 65,698,284.46, and its statement shows no slide. Should it be refused?
5. **No percentage is too odd to be believed.** `0.03` for the 3% commission nets 66,991,289.26, and
   the statement shows the amount but not the rate. A withholding of 80% of `gross`, meant for
   `vat`, takes the taxed demo to 14,647,681.85 in place of 64,261,798.21. Should the statement show
   each rate and its base?
6. **Rounding each ticket's shrink can tip a lot over the edge of its tolerance.** Take 20 steers at
   3100, with 2.5% shrink, a target of 400, a tolerance of 10 and a premium of 5. One ticket of 8000
   kg doesn't slide. Two of 4001 and 3999 kg leave 7,799.99 kg, so the statement shows an average of
   390.00 beside a slide of 0.0025. That follows NOTES.md, and the gross value is only 11.50 less.
