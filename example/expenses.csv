date,expense,category,amount,split
2026-03-31,Maintainer Q1,salary,24000.01,Sloan 50%; CZI 25%; NASA 25%
2026-06-30,Maintainer Q2,salary,12000.00,Sloan 50%; CZI 25%; NASA 25%
2026-04-14,CI server,equipment,3200.00,Sloan
2026-07-15,Spare disk,equipment,120.00,Sloan
2026-05-18,Sprint stipends,participant support,4000.00,NASA
2026-05-18,Sprint wine,alcohol,180.55,Sloan
2026-06-12,EuroSciPy trip,foreign travel,1850.00,CZI 50%; NASA 50%
