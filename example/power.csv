attempt,at,kw,battery_percent,requested_kw
b4,2027-01-04T08:11:30+01:00,133,15,135
b4,2027-01-04T08:31:00+01:00,68,60,70
b5,2027-01-04T09:00:20+01:00,45,30,
b5,2027-01-04T09:28:00+01:00,19,80,
b11,2027-01-04T14:03:25+01:00,131,20,
u1,2027-01-04T09:00:10+01:00,10.9,,
u1,2027-01-04T12:00:00+01:00,0,,
u2,2027-01-04T17:00:10+01:00,4,,
u3,2027-01-04T17:30:10+01:00,3.6,,
d1,2027-01-04T18:00:10+01:00,5.5,,11
d2,2027-01-04T18:00:10+01:00,5.5,,11
