test,limit,rounding,required
Identification,complies,,yes
pH,4.0 to 7.0,half up,yes
Loss on drying,NMT 15.0 %,half up,yes
Sulfated ash,NMT 0.6 %,half up,yes
Iron,NMT 10 ppm,half up,yes
Salmonella,absent in 10 g,,yes
Lead,NMT 0.5 ppm,none,no
