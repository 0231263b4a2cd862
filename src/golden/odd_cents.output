Cattle sale of 2027-01-07

Lot R, cow: 0 sold, 1 rejected (1 before the scale)

Pay weight, kg          0.00
Price per kg      2,500.0000
Gross value             0.00
Commission              0.00
Freight                 0.00
Income tax              0.00
Turnover tax            0.00
Net proceeds            0.00
  due 2027-02-06        0.00

Lot C, cow: 1 sold, 0 rejected

Ticket  Head  Scale kg  Rejected  Rejected kg  Shrink %  Shrink kg  Pay kg
3          1    400.00         0         0.00      0.00       0.00  400.00

Pay weight, kg          400.00
Average, kg             400.00
Price per kg        2,500.0000
Gross value       1,000,000.00
Commission          -30,000.00
Freight                   0.00
Income tax           -6,666.67
Turnover tax              0.00
Net proceeds        963,333.33
  due 2027-02-06    963,333.33

Lot B, cow: 1 sold, 0 rejected

Ticket  Head  Scale kg  Rejected  Rejected kg  Shrink %  Shrink kg  Pay kg
2          1    400.00         0         0.00      0.00       0.00  400.00

Pay weight, kg          400.00
Average, kg             400.00
Price per kg        2,500.0000
Gross value       1,000,000.00
Commission          -30,000.00
Freight                   0.00
Income tax           -6,666.67
Turnover tax              0.00
Net proceeds        963,333.33
  due 2027-02-06    963,333.33

Lot A, cow: 1 sold, 0 rejected

Ticket  Head  Scale kg  Rejected  Rejected kg  Shrink %  Shrink kg  Pay kg
1          1    400.00         0         0.00      0.00       0.00  400.00

Pay weight, kg          400.00
Average, kg             400.00
Price per kg        2,500.0000
Gross value       1,000,000.00
Commission          -30,000.00
Freight                   0.00
Income tax           -6,666.66
Turnover tax              0.00
Net proceeds        963,333.34
  due 2027-02-06    963,333.34

Whole sale: 3 sold, 1 rejected

Pay weight, kg      1,200.00
Gross value     3,000,000.00
Costs             -90,000.00
Income tax        -20,000.00
Turnover tax            0.00
Net proceeds    2,890,000.00

Payments by date

2027-02-06  2,890,000.00
