Cattle sale of 2027-01-07

Lot A, steer_calf: 10 sold, 0 rejected

Ticket  Head  Scale kg  Rejected  Rejected kg  Shrink %  Shrink kg    Pay kg
1         10  2,000.00         0         0.00      5.00     100.00  1,900.00

Pay weight, kg        1,900.00
Average, kg             190.00
Price per kg        4,000.0000
Gross value       7,600,000.00
Commission         -228,000.00
Freight                   0.00
Net proceeds      7,372,000.00
  due 2027-02-06  3,686,000.00
  due 2027-03-08  3,686,000.00

Lot B, steer_calf: 10 sold, 0 rejected

Ticket  Head  Scale kg  Rejected  Rejected kg  Shrink %  Shrink kg    Pay kg
2         10  1,900.01         0         0.00      0.00       0.00  1,900.01

Pay weight, kg           1,900.01
Average, kg                190.00
Agreed price per kg    4,000.0000
Slide                     -0.0080
Price per kg           3,999.9920
Gross value          7,600,024.80
Commission            -228,000.74
Freight                      0.00
Net proceeds         7,372,024.06
  due 2027-02-06     3,686,012.03
  due 2027-03-08     3,686,012.03

Lot C, steer_calf: 10 sold, 0 rejected

Ticket  Head  Scale kg  Rejected  Rejected kg  Shrink %  Shrink kg    Pay kg
3         10  1,700.00         0         0.00      0.00       0.00  1,700.00

Pay weight, kg        1,700.00
Average, kg             170.00
Price per kg        4,000.0000
Gross value       6,800,000.00
Commission         -204,000.00
Freight                   0.00
Net proceeds      6,596,000.00
  due 2027-02-06  3,298,000.00
  due 2027-03-08  3,298,000.00

Lot D, steer_calf: 10 sold, 0 rejected

Ticket  Head  Scale kg  Rejected  Rejected kg  Shrink %  Shrink kg    Pay kg
4         10  1,699.99         0         0.00      0.00       0.00  1,699.99

Pay weight, kg           1,699.99
Average, kg                170.00
Agreed price per kg    4,000.0000
Slide                      0.0050
Price per kg           4,000.0050
Gross value          6,799,968.50
Commission            -203,999.06
Freight                      0.00
Net proceeds         6,595,969.44
  due 2027-02-06     3,297,984.72
  due 2027-03-08     3,297,984.72

Whole sale: 40 sold, 0 rejected

Pay weight, kg       7,200.00
Gross value     28,799,993.30
Costs             -863,999.80
Net proceeds    27,935,993.50

Payments by date

2027-02-06  13,967,996.75
2027-03-08  13,967,996.75
