Cattle sale of 2027-01-07

Lot A, cow: 1 sold, 9 rejected

Ticket  Head  Scale kg  Rejected  Rejected kg  Shrink %  Shrink kg  Pay kg
1         10  4,000.00         9     3,580.00      0.00       0.00  420.00

Pay weight, kg          420.00
Average, kg             420.00
Price per kg        2,000.0000
Gross value         840,000.00
Commission          -25,200.00
Freight            -850,000.00
VAT on cattle        88,200.00
VAT on commission    -5,292.00
VAT on freight            0.00
Net proceeds         47,708.00
  due 2027-01-07     82,908.00
  due 2027-02-06    -17,600.00
  due 2027-03-08    -17,600.00

Lot B, bull: 0 sold, 1 rejected (1 before the scale)

Pay weight, kg           0.00
Price per kg       2,000.0000
Gross value              0.00
Commission               0.00
Freight            -90,000.00
VAT on cattle            0.00
VAT on commission        0.00
VAT on freight           0.00
Net proceeds       -90,000.00
  due 2027-01-07         0.00
  due 2027-02-06   -45,000.00
  due 2027-03-08   -45,000.00

Whole sale: 1 sold, 10 rejected

Pay weight, kg          420.00
Gross value         840,000.00
Costs              -965,200.00
VAT on cattle        88,200.00
VAT on commission    -5,292.00
VAT on freight            0.00
Net proceeds        -42,292.00

Payments by date

2027-01-07   82,908.00
2027-02-06  -62,600.00
2027-03-08  -62,600.00
