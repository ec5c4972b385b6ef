grant,award,rate,basis,cap,exempt,forbidden,backups,start,end
Sloan,20000.00,15%,direct,,equipment,alcohol; lobbying,CZI; Donations,2025-07-01,2026-06-30
CZI,30000.00,12%,total,,,alcohol; equipment,Donations,2026-01-01,2027-12-31
NASA,25000.00,10%,direct,1500.00,participant support,alcohol; foreign travel,,2025-10-01,2026-09-30
Donations,2500.00,10%,direct,,,,,,
