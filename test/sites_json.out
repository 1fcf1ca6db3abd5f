{"site":"Breda Hazeldonk","smooth":1,"troubled":2,"failed":2,"with_unexplained":2,"at_best":{"letter":"e","score":70.00},"at_worst":{"letter":"e","score":50.00},"causes":[{"cause":{"responsibility":"site","description":"plug didn't lock (ConnectorLockFailure)"},"lost_visits":1},{"cause":{"responsibility":"unexplained","description":"no known cause (logged E4711)"},"lost_visits":1}],"connectors":[{"connector":"1","lost_visits":1,"causes":[{"responsibility":"site","description":"plug didn't lock (ConnectorLockFailure)"}]},{"connector":"2","lost_visits":1,"causes":[{"responsibility":"site","description":"plug didn't lock (ConnectorLockFailure)"}]},{"connector":"3","lost_visits":1,"causes":[{"responsibility":"unexplained","description":"no known cause (logged E4711)"}]}]}
{"site":"Delft Markt","smooth":0,"troubled":2,"failed":0,"with_unexplained":0,"at_best":{"letter":"e","score":50.00},"at_worst":{"letter":"e","score":50.00},"causes":[],"connectors":[]}
{"site":"Utrecht Lombok","smooth":2,"troubled":1,"failed":0,"with_unexplained":0,"at_best":{"letter":"a","score":100.00},"at_worst":{"letter":"a","score":100.00},"causes":[],"connectors":[]}
{"site":"Zwolle Noord","smooth":0,"troubled":0,"failed":0,"with_unexplained":0,"causes":[],"connectors":[]}
