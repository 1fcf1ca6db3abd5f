site,from,until,max_kw
Utrecht Lombok,2027-01-04T16:00:00+01:00,2027-01-04T21:00:00+01:00,4
