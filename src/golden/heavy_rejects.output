Cattle sale of 2027-01-07

Lot A, cow: 50 sold, 50 rejected

Ticket  Head   Scale kg  Rejected  Rejected kg  Shrink %  Shrink kg     Pay kg
1        100  45,000.00        50    21,001.00      5.00   1,199.95  22,799.05

Pay weight, kg        22,799.05
Average, kg              455.98
Price per kg         2,000.0000
Gross value       45,598,100.00
Commission        -1,367,943.00
Freight                    0.00
Net proceeds      44,230,157.00
  due 2027-02-06  22,115,078.50
  due 2027-03-08  22,115,078.50

Whole sale: 50 sold, 50 rejected

Pay weight, kg      22,799.05
Gross value     45,598,100.00
Costs           -1,367,943.00
Net proceeds    44,230,157.00

Payments by date

2027-02-06  22,115,078.50
2027-03-08  22,115,078.50
