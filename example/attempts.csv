attempt,site,connector,began,ended,ending,card,car,model,error_codes
b1,Breda Hazeldonk,1,2027-01-04T08:00:00+01:00,2027-01-04T08:02:00+01:00,fault,NL-anna,,ID.4,ConnectorLockFailure
b2,Breda Hazeldonk,2,2027-01-04T08:04:00+01:00,2027-01-04T08:05:00+01:00,fault,NL-anna,,ID.4,ConnectorLockFailure
b3,Breda Hazeldonk,3,2027-01-04T08:07:00+01:00,2027-01-04T08:09:00+01:00,driver,NL-anna,,ID.4,
b4,Breda Hazeldonk,4,2027-01-04T08:11:00+01:00,2027-01-04T08:35:00+01:00,driver,NL-anna,,ID.4,
b5,Breda Hazeldonk,4,2027-01-04T09:00:00+01:00,2027-01-04T09:40:00+01:00,driver,NL-bram,,Leaf,
b6,Breda Hazeldonk,1,2027-01-04T10:00:00+01:00,2027-01-04T10:01:00+01:00,fault,,,,ConnectorLockFailure
b7,Breda Hazeldonk,1,2027-01-04T10:02:00+01:00,2027-01-04T10:03:00+01:00,fault,NL-cees,,,ConnectorLockFailure
b8,Breda Hazeldonk,2,2027-01-04T10:05:00+01:00,2027-01-04T10:06:00+01:00,fault,NL-cees,,,ConnectorLockFailure
b9,Breda Hazeldonk,3,2027-01-04T12:00:00+01:00,2027-01-04T12:03:00+01:00,unknown,NL-daan,,,E4711
b10,Breda Hazeldonk,4,2027-01-04T14:00:00+01:00,2027-01-04T14:01:00+01:00,fault,NL-eva-1,car-17,ID.4,Blocked
b11,Breda Hazeldonk,4,2027-01-04T14:03:00+01:00,2027-01-04T14:20:00+01:00,driver,NL-eva-2,car-17,ID.4,
u1,Utrecht Lombok,1,2027-01-04T09:00:00+01:00,2027-01-04T15:00:00+01:00,vehicle,NL-femke,,ID.4,
u2,Utrecht Lombok,1,2027-01-04T17:00:00+01:00,2027-01-04T20:00:00+01:00,driver,NL-gijs,,ID.4,
u3,Utrecht Lombok,2,2027-01-04T17:30:00+01:00,2027-01-04T20:30:00+01:00,driver,NL-hanna,,Leaf,
d1,Delft Markt,1,2027-01-04T18:00:00+01:00,2027-01-04T20:00:00+01:00,driver,NL-iris,,ID.4,
d2,Delft Markt,2,2027-01-04T18:00:00+01:00,2027-01-04T20:00:00+01:00,driver,NL-joost,,ID.4,
