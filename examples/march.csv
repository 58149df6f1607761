rule,weight,size,to,outcome
light,<=2kg,*,US,air
medium,(2kg..10kg],*,US,ground
canada,<=2kg,*,CA,post
