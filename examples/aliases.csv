alias,test
Moisture,Loss on drying
Residue on ignition,Sulfated ash
Fe,Iron
