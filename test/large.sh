#!/bin/sh
# Settles 20,000 lots from 200,000 tickets with the built program, far more than any real sale, so
# that work which grows with lots times tickets would show.
set -eu

awk 'BEGIN {
  print "{\"sale_date\": \"2027-01-07\", \"commission_percent\": 3,"
  print " \"shrink\": [{\"weighing\": \"pasture\", \"percent\": 5}],"
  print " \"payments\": [{\"days\": 30}, {\"days\": 60}, {\"days\": 90}], \"lots\": ["
  for (lot = 0; lot < 20000; lot++)
    printf "%s{\"id\": \"L%d\", \"class\": \"steer\", \"head\": 110, \"price_per_kg\": 3000, \"freight\": 0.01}\n", (lot ? "," : ""), lot
  print "]}"
}' > contract.json

awk 'BEGIN {
  print "ticket,lot,class,weighing,head,kg,rejected_head,rejected_kg"
  for (n = 0; n < 200000; n++) printf "%d,L%d,steer,pasture,11,4350,1,350\n", n, n % 20000
}' > tickets.csv

# Each lot is 38,000 kg at 3,000, less 3% and a cent, so it nets 110,579,999.99.
"$PROGRAM" contract.json tickets.csv > statement
grep -qx 'Whole sale: 2000000 sold, 200000 rejected' statement
grep -qx 'Net proceeds *2,211,599,999,800.00' statement
tail -n 3 statement > payments
cat > expected <<END
2027-02-06  737,200,000,000.00
2027-03-08  737,200,000,000.00
2027-04-07  737,199,999,800.00
END
diff expected payments

"$PROGRAM" --json contract.json tickets.csv | grep -c '"net": 2211599999800.00' > /dev/null

# The income tax is 2,279,999.7759995 for each lot, so the first 11,999 get an odd cent.
awk 'NR == 2 {
  print " \"vat\": {\"cattle_percent\": 10.5, \"commission_percent\": 21, \"freight_percent\": 21, \"days\": 45},"
  print " \"withholdings\": [{\"name\": \"Income tax\", \"percent\": 2, \"of\": \"gross\", \"exempt\": 224000.50},"
  print "  {\"name\": \"VAT withheld\", \"percent\": 50, \"of\": \"vat\"}],"
} { print }' contract.json > taxed.json
"$PROGRAM" taxed.json tickets.csv > statement
grep '^Income tax' statement | uniq -c | awk '{ print $1, $NF }' > shares
cat > expected <<END
11999 -2,279,999.78
8001 -2,279,999.77
1 -45,599,995,519.99
END
diff expected shares
grep -qx 'Net proceeds *2,271,336,004,280.01' statement
grep -qx '2027-02-21 *105,336,000,000.00' statement

# Each lot's 100 animals sold get a bonus, and its 10 rejects don't. That nets 1,212,500 more.
sed 's/"freight"/"bonus_per_head": 12500, &/' contract.json > bonus.json
"$PROGRAM" bonus.json tickets.csv > statement
[ "$(grep -cx 'Bonus *1,250,000.00' statement)" = 20000 ]
grep -qx 'Net proceeds *2,235,849,999,800.00' statement

# A reader that stops partway through loses the rest of the statement.
{ "$PROGRAM" contract.json tickets.csv 2> errors || echo $? > code; } | head -n 1 > /dev/null
[ "$(cat code)" = 3 ]
grep -q '^settle: the output is incomplete: ' errors

# A misspelled weighing is found behind 100,000 rules, with no search of the tickets for each.
awk 'NR == 2 {
  print " \"shrink\": [{\"weighing\": \"pasture\", \"percent\": 5},"
  for (n = 0; n < 50000; n++) {
    printf "{\"weighing\": \"w%d\", \"class\": \"cow\", \"percent\": 7},\n", n
    printf "{\"weighing\": \"w%d\", \"percent\": 5},\n", n
  }
  print "{\"weighing\": \"Pasture\", \"class\": \"steer\", \"percent\": 7}],"
  next
} { print }' contract.json > misspelled.json
code=0
"$PROGRAM" misspelled.json tickets.csv > statement 2> errors || code=$?
[ "$code" = 1 ]
[ ! -s statement ]
grep -q '^settle: the shrink rule for class steer has the weighing "Pasture", ' errors

# With the rejects' weight before their head, each row's 350,240 could be one figure, and isn't.
awk -F, -v OFS=, '{ print $1, $2, $3, $4, $5, $6, $8, (NR == 1 ? "pen" : 240), $7, "" }' tickets.csv > penned.csv
"$PROGRAM" contract.json penned.csv > statement
grep -qx 'Net proceeds *2,211,599,999,800.00' statement

# A levy's name is found again in capitals behind 100,000 others, with no search for each.
awk 'NR == 2 {
  print " \"levies\": ["
  for (n = 0; n < 100000; n++) printf "{\"name\": \"Guía %d\", \"per_lot\": 1},\n", n
  print "{\"name\": \"GUÍA 0\", \"per_lot\": 1}],"
} { print }' contract.json > levied.json
code=0
"$PROGRAM" levied.json tickets.csv > statement 2> errors || code=$?
[ "$code" = 1 ]
grep -qx 'settle: the contract has the levy "GUÍA 0" twice' errors

# One ticket given twice refuses the whole sale.
echo '0,L0,steer,pasture,11,4350,1,350' >> tickets.csv
code=0
"$PROGRAM" contract.json tickets.csv > statement 2> errors || code=$?
[ "$code" = 1 ]
[ ! -s statement ]
grep -qx 'settle: ticket 0 is given twice' errors
