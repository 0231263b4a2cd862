Cattle sale of 2027-01-07

Lot A, steer_calf: 58 sold, 2 rejected

Ticket  Head  Scale kg  Rejected  Rejected kg  Shrink %  Shrink kg    Pay kg
1041      32  6,620.00         2       310.00      5.00     315.50  5,994.50
1042      28  5,640.00         0         0.00      2.00     112.80  5,527.20

Pay weight, kg           11,521.70
Average, kg                 198.65
Agreed price per kg     4,200.0000
Slide                     -69.2000
Price per kg            4,130.8000
Gross value          47,593,838.36
Commission           -1,427,815.15
Freight                -850,000.00
Stamp tax              -499,735.30
Transit permit          -57,200.00
Net proceeds         44,759,087.91
  due 2027-02-06     14,919,695.97
  due 2027-03-08     14,919,695.97
  due 2027-04-07     14,919,695.97

Lot B, cow: 24 sold, 1 rejected (1 before the scale)

Ticket  Head   Scale kg  Rejected  Rejected kg  Shrink %  Shrink kg     Pay kg
1043      24  10,850.00         0         0.00      7.00     759.50  10,090.50

Pay weight, kg        10,090.50
Average, kg              420.44
Price per kg         2,150.5000
Gross value       21,699,620.25
Commission          -650,988.61
Freight             -620,000.00
Stamp tax           -227,846.01
Transit permit       -26,600.00
Net proceeds      20,174,185.63
  due 2027-01-14   8,069,674.25
  due 2027-02-06  12,104,511.38

Whole sale: 82 sold, 3 rejected

Pay weight, kg      21,612.20
Gross value     69,293,458.61
Costs           -4,360,185.07
Net proceeds    64,933,273.54

Payments by date

2027-01-14   8,069,674.25
2027-02-06  27,024,207.35
2027-03-08  14,919,695.97
2027-04-07  14,919,695.97
