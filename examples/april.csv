rule,weight,size,to,outcome
light,<=2kg,*,US,air
promo,(2kg..5kg],<=60cm,US,express
medium,(2kg..12kg],*,US,ground
