Supplier,Northfield Starch
Test,Result,Unit
Lot,MS-2611
Identification,Conforms
pH,5.6
Moisture,15.04,%
Residue on ignition,less than 0.05 percent
Fe,0.0004,%
Salmonella,Absent in 25 g
Lead,not detected (LOD 0.1 mg/kg)
Lot,MS-2612
Identification,Conforms
pH,7
Moisture,12.1,%
Residue on ignition,0.2,%
Fe,< 0.002,%
Whiteness,94
