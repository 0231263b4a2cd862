Cattle sale of 2027-01-07

Lot A, steer_calf: 10 sold, 0 rejected

Ticket  Head  Scale kg  Rejected  Rejected kg  Shrink %  Shrink kg    Pay kg
1         10  2,000.00         0         0.00      5.00     100.00  1,900.00

Pay weight, kg        1,900.00
Average, kg             190.00
Price per kg        4,200.0000
Value by weight   7,980,000.00
Bonus               500,000.00
Gross value       8,480,000.00
Commission         -254,400.00
Freight                   0.00
Net proceeds      8,225,600.00
  due 2027-01-14  3,290,240.00
  due 2027-02-06  4,935,360.00

Whole sale: 10 sold, 0 rejected

Pay weight, kg      1,900.00
Gross value     8,480,000.00
Costs            -254,400.00
Net proceeds    8,225,600.00

Payments by date

2027-01-14  3,290,240.00
2027-02-06  4,935,360.00
