Cattle sale of 2027-01-07

Lot A, steer_calf: 58 sold, 2 rejected

Ticket  Head  Scale kg  Rejected  Rejected kg  Shrink %  Shrink kg    Pay kg
1041      32  6,620.00         2       310.00      5.00     315.50  5,994.50
1042      28  5,640.00         0         0.00      2.00     112.80  5,527.20

Pay weight, kg           11,521.70
Average, kg                 198.65
Agreed price per kg     4,200.0000
Slide                     -69.2000
Price per kg            4,130.8000
Gross value          47,593,838.36
Commission           -1,427,815.15
Freight                -850,000.00
Stamp tax              -499,735.30
Transit permit          -57,200.00
VAT on cattle         4,997,353.03
VAT on commission      -299,841.18
VAT on freight         -178,500.00
Income tax             -948,799.70
VAT withheld         -2,498,676.52
Net proceeds         45,830,623.54
  due 2027-02-06     14,603,429.41
  due 2027-03-08     16,623,764.73
  due 2027-04-07     14,603,429.40

Lot B, cow: 24 sold, 1 rejected (1 before the scale)

Ticket  Head   Scale kg  Rejected  Rejected kg  Shrink %  Shrink kg     Pay kg
1043      24  10,850.00         0         0.00      7.00     759.50  10,090.50

Pay weight, kg         10,090.50
Average, kg               420.44
Price per kg          2,150.5000
Gross value        21,699,620.25
Commission           -650,988.61
Freight              -620,000.00
Stamp tax            -227,846.01
Transit permit        -26,600.00
VAT on cattle       2,278,460.13
VAT on commission    -136,707.61
VAT on freight       -130,200.00
Income tax           -432,589.47
VAT withheld       -1,139,230.06
Net proceeds       20,613,918.62
  due 2027-01-14    7,896,638.46
  due 2027-02-06   11,844,957.70
  due 2027-03-08      872,322.46

Whole sale: 82 sold, 3 rejected

Pay weight, kg         21,612.20
Gross value        69,293,458.61
Costs              -4,360,185.07
VAT on cattle       7,275,813.16
VAT on commission    -436,548.79
VAT on freight       -308,700.00
Income tax         -1,381,389.17
VAT withheld       -3,637,906.58
Net proceeds       66,444,542.16

Payments by date

2027-01-14   7,896,638.46
2027-02-06  26,448,387.11
2027-03-08  17,496,087.19
2027-04-07  14,603,429.40
