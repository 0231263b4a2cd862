Cattle sale of 2027-01-07

Lot a, steer_calf: 2 sold, 1 rejected

Ticket  Head  Scale kg  Rejected  Rejected kg  Shrink %  Shrink kg  Pay kg
1          3     60.00         1        20.00      5.00       2.00   38.00

Pay weight, kg         38.00
Average, kg            19.00
Price per kg      4,200.0000
Gross value       159,600.00
Commission         -4,788.00
Freight                 0.00
Stamp tax               0.00
transit PERMIT     -5,000.50
Net proceeds      149,811.50
  due 2027-02-06  149,811.50

Lot A, bull: 2 sold, 1 rejected

Ticket  Head  Scale kg  Rejected  Rejected kg  Shrink %  Shrink kg    Pay kg
2          3  4,500.00         1     1,500.00      5.00     150.00  2,850.00

Pay weight, kg           2,850.00
Average, kg              1,425.00
Agreed price per kg    1,500.1250
Slide                     25.0000
Price per kg           1,525.1250
Gross value          4,346,606.25
Commission            -130,398.19
Freight                      0.00
Stamp tax                    0.00
transit PERMIT          -5,000.50
Net proceeds         4,211,207.56
  due 2027-02-06     4,211,207.56

Lot B, steer: 18 sold, 2 rejected

Ticket  Head  Scale kg  Rejected  Rejected kg  Shrink %  Shrink kg    Pay kg
3         18  9,000.50         0         0.00      5.00     450.03  8,550.47
4          2    820.00         2       820.00      5.00       0.00      0.00

Pay weight, kg         8,550.47
Average, kg              475.03
Price per kg         3,100.0000
Value by weight   26,506,457.00
Bonus                225,000.00
Gross value       26,731,457.00
Commission          -801,943.71
Freight           -1,250,000.00
Stamp tax                  0.00
transit PERMIT        -5,000.50
Net proceeds      24,674,512.79
  due 2027-02-06  24,674,512.79

Whole sale: 22 sold, 4 rejected

Pay weight, kg      11,438.47
Gross value     31,237,663.25
Costs           -2,202,131.40
Net proceeds    29,035,531.85

Payments by date

2027-02-06  29,035,531.85
