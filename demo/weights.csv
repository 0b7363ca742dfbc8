Hold,Cargo,Bags,Net weight (kg)
1,Rice,24874,1243700
2,Maize,16370,818500
3,Coffee,1605,96300
