grant,award,rate,basis,cap,exempt,forbidden,backups
Sloan,20000.00,15%,direct,,equipment,alcohol; lobbying,CZI; Donations
CZI,30000.00,12%,total,,,alcohol; equipment,Donations
NASA,25000.00,10%,direct,1500.00,participant support,alcohol; foreign travel,
Donations,2500.00,10%,direct,,,,
