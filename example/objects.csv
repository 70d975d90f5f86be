object,title,group,budget,span_years
T1,Silk banner,textile,120000,5
T2,Wedding shawl,textile,60000,5
T3,Indigo quilt,textile,150000,5
D1,Study of hands,drawing,45000,3
D2,Harbor at dusk,drawing,30000,3
