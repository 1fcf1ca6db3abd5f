budget,site,connectors,from,until,max_kw,party
Pole A,Delft Markt,1|2,,,22,site
Evening peak,Delft Markt,,2027-01-04T16:00:00+01:00,2027-01-04T21:00:00+01:00,11,grid
