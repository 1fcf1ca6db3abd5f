code,party,explains,meaning
ConnectorLockFailure,site,start,plug didn't lock
HighTemperature,site,speed|completion,charger overheated
Blocked,provider,start,card declined
BatteryFault,vehicle,start|completion,battery fault
