Cattle sale of 2027-01-07

Lot A, steer_calf: 60 sold, 0 rejected

Ticket  Head  Scale kg  Rejected  Rejected kg  Shrink %  Shrink kg    Pay kg
1         32  6,620.00         0         0.00      5.00     331.00  6,289.00
2         28  5,640.00         0         0.00      2.00     112.80  5,527.20

Pay weight, kg           11,816.20
Average, kg                 196.94
Agreed price per kg     4,200.0000
Slide                     -55.4933
Price per kg            4,144.5067
Value by weight      48,972,320.07
Bonus                   495,045.00
Gross value          49,467,365.07
Commission           -1,484,020.95
Freight                -850,000.00
Stamp tax              -519,407.33
Transit permit          -54,000.00
VAT on cattle         5,194,073.33
VAT on commission      -311,644.40
VAT on freight         -178,500.00
Income tax             -986,253.59
Net proceeds         50,277,612.13
  due 2027-02-06     16,759,204.05
  due 2027-03-08     16,759,204.04
  due 2027-04-07     16,759,204.04

Lot B, cow: 24 sold, 0 rejected

Ticket  Head   Scale kg  Rejected  Rejected kg  Shrink %  Shrink kg     Pay kg
3         24  10,850.00         0         0.00      5.00     542.50  10,307.50

Pay weight, kg         10,307.50
Average, kg               429.48
Price per kg          2,150.5000
Gross value        22,166,278.75
Commission           -664,988.36
Freight              -620,000.00
Stamp tax            -232,745.93
Transit permit        -21,600.00
VAT on cattle       2,327,459.27
VAT on commission    -139,647.56
VAT on freight       -130,200.00
Income tax           -441,939.29
Net proceeds       22,242,616.88
  due 2027-02-06    7,414,205.63
  due 2027-03-08    7,414,205.63
  due 2027-04-07    7,414,205.62

Whole sale: 84 sold, 0 rejected

Pay weight, kg         22,123.70
Gross value        71,633,643.82
Costs              -4,446,762.57
VAT on cattle       7,521,532.60
VAT on commission    -451,291.96
VAT on freight       -308,700.00
Income tax         -1,428,192.88
Net proceeds       72,520,229.01

Payments by date

2027-02-06  24,173,409.68
2027-03-08  24,173,409.67
2027-04-07  24,173,409.66
