site,connector,current,rated_kw
Breda Hazeldonk,1,dc,150
Breda Hazeldonk,2,dc,150
Breda Hazeldonk,3,dc,150
Breda Hazeldonk,4,dc,150
Utrecht Lombok,1,ac,11
Utrecht Lombok,2,ac,11
Zwolle Noord,1,dc,50
Delft Markt,1,ac,11
Delft Markt,2,ac,11
