object,borrower,first_day,last_day,lux,hours
T3,City Museum,2027-05-03,2027-07-25,50,8
D1,Print Room,2028-03-01,2028-04-15,50,8
