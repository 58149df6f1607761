rule,weight,size,value,from,to,outcome
jewelry,<=500g,<=20cm,>$1000,*,US,insured courier
letters,<=500g,<=35cm,*,*,US|CA,letter post
light,<=2kg,<=1.2m,*,*,US,ground
medium,(2kg..10kg],<=1.2m,*,*,US,ground
canada,<=10kg,<=1.2m,*,*,CA,cross-border
promo,1kg..5kg,<=60cm,<=$100,*,US,express
books,(20kg..30kg],<=50cm,<=$200,*,US,freight
heavy,>10.5kg,*,*,*,US|CA,freight
bulky,*,>1.2m,*,*,US|CA,freight
pianos,>100kg,>1m,*,*,US,freight
