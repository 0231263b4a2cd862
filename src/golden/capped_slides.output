Cattle sale of 2027-01-07

Lot A, steer_calf: 10 sold, 0 rejected

Ticket  Head  Scale kg  Rejected  Rejected kg  Shrink %  Shrink kg    Pay kg
1         10  2,400.00         0         0.00      5.00     120.00  2,280.00

Pay weight, kg           2,280.00
Average, kg                228.00
Agreed price per kg    4,000.0000
Slide                    -50.0000
Price per kg           3,950.0000
Gross value          9,006,000.00
Commission            -270,180.00
Freight                      0.00
Net proceeds         8,735,820.00
  due 2027-02-06     4,367,910.00
  due 2027-03-08     4,367,910.00

Lot B, steer_calf: 10 sold, 0 rejected

Ticket  Head  Scale kg  Rejected  Rejected kg  Shrink %  Shrink kg    Pay kg
2         10  1,400.50         0         0.00      5.00      70.03  1,330.47

Pay weight, kg           1,330.47
Average, kg                133.05
Agreed price per kg    4,000.0000
Slide                     50.0000
Price per kg           4,050.0000
Gross value          5,388,403.50
Commission            -161,652.11
Freight                      0.00
Net proceeds         5,226,751.39
  due 2027-02-06     2,613,375.70
  due 2027-03-08     2,613,375.69

Whole sale: 20 sold, 0 rejected

Pay weight, kg       3,610.47
Gross value     14,394,403.50
Costs             -431,832.11
Net proceeds    13,962,571.39

Payments by date

2027-02-06  6,981,285.70
2027-03-08  6,981,285.69
