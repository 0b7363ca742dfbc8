# Discharge survey: MV Northern Star, voyage 42

We attended on board from 6 to 8 January 2027, and opened the hatches at 08:30.

## Quantities

Hold 1 discharged 1,243.7 t of rice in 24,874 bags. No. 2 hold gave
about 820 tonnes of maize, and the coffee in hold 3 weighed 96,300 kg.
In all, 2,158.5 t were landed.

## Damage

In hold 1, 12 bags were wet and 31 were torn. Hold 2 had 12 wet bags.
Altogether 29 bags were found wet. Five bags of coffee showed water stains.

A further 7 bags were torn.
