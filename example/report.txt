CHARGES
Date        Expense          Category                Amount  Paid by        Piece  Overhead  Note
2026-03-31  Maintainer Q1    salary               24,000.01  Sloan      12,000.01  1,800.00
                                                             CZI         6,000.00    818.18
                                                             NASA        6,000.00    600.00
2026-04-14  CI server        equipment             3,200.00  Sloan       3,200.00      0.00
2026-05-18  Sprint stipends  participant support   4,000.00  NASA        4,000.00      0.00
2026-05-18  Sprint wine      alcohol                 180.55  Donations     180.55     18.06  forbidden on Sloan
2026-06-12  EuroSciPy trip   foreign travel        1,850.00  CZI           925.00    126.14
                                                             UNFUNDED      925.00            forbidden on NASA
2026-06-30  Maintainer Q2    salary               12,000.00  Sloan       2,608.68    391.30
                                                             CZI         3,000.00    409.09
                                                             NASA        3,000.00    300.00
                                                             CZI         3,391.32    462.45  excess from Sloan
2026-07-15  Spare disk       equipment               120.00  Donations     120.00     12.00  after Sloan ended

Of $45,350.56 in expenses, $44,425.56 is funded and $925.00 is unfunded.

BALANCES
Grant          Award      Spent  Overhead    Balance  Largest expense  If exempt  Status
Sloan      20,000.00  17,808.69  2,191.30       0.01             0.00       0.01  ended 2026-06-30
CZI        30,000.00  13,316.32  1,815.86  14,867.82        13,083.68          -  ends 2027-12-31
NASA       25,000.00  13,000.00    900.00  11,100.00        10,500.00  11,100.00  ends 2026-09-30
Donations   2,500.00     300.55     30.06   2,169.39         1,972.18          -  open

TO CLOSE AT ZERO
Sloan: spend $0.01 on equipment, which is exempt. Only costs dated up to 2026-06-30 count.
CZI: spend $13,083.68 (plus $1,784.14 overhead).
NASA: spend $10,500.00 (plus $600.00 overhead).
Donations: spend $1,972.18 (plus $197.21 overhead).
