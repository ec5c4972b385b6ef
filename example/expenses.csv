expense,category,amount,split
Maintainer Q1,salary,24000.01,Sloan 50%; CZI 25%; NASA 25%
CI server,equipment,3200.00,Sloan
Sprint stipends,participant support,4000.00,NASA
Sprint wine,alcohol,180.55,Sloan
EuroSciPy trip,foreign travel,1850.00,CZI 50%; NASA 50%
Maintainer Q2,salary,12000.00,Sloan 50%; CZI 25%; NASA 25%
