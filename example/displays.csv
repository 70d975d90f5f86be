object,case,first_day,last_day,lux,hours
T2,Old wing,2024-03-01,2024-06-30,60,8
D2,Alcove,2025-09-01,2025-12-14,30,7.5
T1,Hall,2026-11-02,2027-01-31,50,0 8 8 8 8 8 6
