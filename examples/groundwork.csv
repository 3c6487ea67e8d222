id,name,team,parent,start,end,planned_start,planned_end,progress
1,Groundwork,Site,,,,,,
2,Dig,,1,2027-01-04,2027-01-15,2027-01-04,2027-01-08,100
3,Pour,,1,2027-01-18,2027-01-29,2027-01-11,2027-01-22,40%
4,Inspection,Legal,,2027-02-01,2027-02-05,,,
