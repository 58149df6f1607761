contradiction: line 3 (letters) -> letter post beats line 4 (light) -> ground
  sample: --weight 1g --size 1mm --value 0.01 --from other --to US
contradiction: line 3 (letters) -> letter post beats line 6 (canada) -> cross-border
  sample: --weight 1g --size 1mm --value 0.01 --from other --to CA
contradiction: line 4 (light) -> ground beats line 7 (promo) -> express
  sample: --weight 1kg --size 1mm --value 0.01 --from other --to US
contradiction: line 5 (medium) -> ground beats line 7 (promo) -> express
  sample: --weight 2.001kg --size 1mm --value 0.01 --from other --to US
dead: line 7 (promo) -> express is hidden by line 4 (light), line 5 (medium)
  sample: --weight 1kg --size 1mm --value 0.01 --from other --to US
dead: line 11 (pianos) -> freight is hidden by line 9 (heavy)
  sample: --weight 100.001kg --size 1001mm --value 0.01 --from other --to US
gap: no rule matches weight 10.001kg..10.500kg, size <=1200mm, to US|CA
  sample: --weight 10.001kg --size 1mm --value 0.01 --from other --to US
gap: no rule matches to not US|CA
  sample: --weight 1g --size 1mm --value 0.01 --from other --to other
removable: line 7 (promo) -> express, since it never wins
removable: line 8 (books) -> freight, since later rules give the same outcome
removable: line 11 (pianos) -> freight, since it never wins
merge: line 4 (light), line 5 (medium)
  into line 4: weight <=10kg, size <=1200mm, to US -> ground
10 rules: 4 contradictions, 2 dead rules, 2 gaps, 3 removable, 1 merge, 2 exceptions (see --exceptions)
