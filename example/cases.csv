case,lux,hours,suits
Hall,50,0 8 8 8 8 8 6,textile
Alcove,30,0 7.5 7.5 7.5 7.5 7.5 6,drawing; T2
