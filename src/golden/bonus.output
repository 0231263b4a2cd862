Cattle sale of 2027-01-07

Lot A, steer: 20 sold, 0 rejected

Ticket  Head  Scale kg  Rejected  Rejected kg  Shrink %  Shrink kg    Pay kg
1         20  9,000.00         0         0.00      5.00     450.00  8,550.00

Pay weight, kg         8,550.00
Average, kg              427.50
Price per kg         3,100.0000
Value by weight   26,505,000.00
Bonus                250,000.00
Gross value       26,755,000.00
Commission          -802,650.00
Freight             -140,650.00
Net proceeds      25,811,700.00
  due 2027-02-06  25,811,700.00

Whole sale: 20 sold, 0 rejected

Pay weight, kg       8,550.00
Gross value     26,755,000.00
Costs             -943,300.00
Net proceeds    25,811,700.00

Payments by date

2027-02-06  25,811,700.00
