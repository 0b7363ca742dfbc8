Hold,Cargo,Wet,Torn,Remarks
1,Rice,12,31,under the hatch coaming
2,Maize,12,7,
3,Coffee,5,7,
Total,,29,45,
