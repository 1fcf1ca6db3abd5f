{"site":"Breda Hazeldonk","began":"2027-01-04T07:00:00Z","verdict":"troubled","main_fault":{"connector":"2","problem":"no_start","cause":{"responsibility":"site","description":"plug didn't lock (ConnectorLockFailure)"}},"attempts":[{"id":"b1","connector":"1","kwh":0.000,"car_limited":false,"faults":[{"connector":"1","problem":"no_start","cause":{"responsibility":"site","description":"plug didn't lock (ConnectorLockFailure)"}}]},{"id":"b2","connector":"2","kwh":0.000,"car_limited":false,"faults":[{"connector":"2","problem":"no_start","cause":{"responsibility":"site","description":"plug didn't lock (ConnectorLockFailure)"}}]},{"id":"b3","connector":"3","kwh":0.000,"car_limited":false,"faults":[{"connector":"3","problem":"no_start","cause":{"responsibility":"unexplained","description":"no known cause"}}]},{"id":"b4","connector":"4","kwh":47.758,"car_limited":false,"faults":[]}]}
{"site":"Breda Hazeldonk","began":"2027-01-04T08:00:00Z","verdict":"smooth","attempts":[{"id":"b5","connector":"4","kwh":24.550,"car_limited":true,"faults":[]}]}
{"site":"Utrecht Lombok","began":"2027-01-04T08:00:00Z","verdict":"smooth","attempts":[{"id":"u1","connector":"1","kwh":32.669,"car_limited":false,"faults":[]}]}
{"site":"Breda Hazeldonk","began":"2027-01-04T09:00:00Z","verdict":"failed","main_fault":{"connector":"2","problem":"no_start","cause":{"responsibility":"site","description":"plug didn't lock (ConnectorLockFailure)"}},"attempts":[{"id":"b6","connector":"1","kwh":0.000,"car_limited":false,"faults":[{"connector":"1","problem":"no_start","cause":{"responsibility":"site","description":"plug didn't lock (ConnectorLockFailure)"}}]},{"id":"b7","connector":"1","kwh":0.000,"car_limited":false,"faults":[{"connector":"1","problem":"no_start","cause":{"responsibility":"site","description":"plug didn't lock (ConnectorLockFailure)"}}]},{"id":"b8","connector":"2","kwh":0.000,"car_limited":false,"faults":[{"connector":"2","problem":"no_start","cause":{"responsibility":"site","description":"plug didn't lock (ConnectorLockFailure)"}}]}]}
{"site":"Breda Hazeldonk","began":"2027-01-04T11:00:00Z","verdict":"failed","main_fault":{"connector":"3","problem":"no_start","cause":{"responsibility":"unexplained","description":"no known cause (logged E4711)"}},"attempts":[{"id":"b9","connector":"3","kwh":0.000,"car_limited":false,"faults":[{"connector":"3","problem":"no_start","cause":{"responsibility":"unexplained","description":"no known cause (logged E4711)"}}]}]}
{"site":"Breda Hazeldonk","began":"2027-01-04T13:00:00Z","verdict":"troubled","main_fault":{"connector":"4","problem":"no_start","cause":{"responsibility":"provider","description":"card declined (Blocked)"}},"attempts":[{"id":"b10","connector":"4","kwh":0.000,"car_limited":false,"faults":[{"connector":"4","problem":"no_start","cause":{"responsibility":"provider","description":"card declined (Blocked)"}}]},{"id":"b11","connector":"4","kwh":36.206,"car_limited":false,"faults":[]}]}
{"site":"Utrecht Lombok","began":"2027-01-04T16:00:00Z","verdict":"troubled","main_fault":{"connector":"1","problem":"slow","cause":{"responsibility":"grid","description":"grid restriction"}},"attempts":[{"id":"u2","connector":"1","kwh":11.988,"car_limited":false,"faults":[{"connector":"1","problem":"slow","cause":{"responsibility":"grid","description":"grid restriction"}}]}]}
{"site":"Utrecht Lombok","began":"2027-01-04T16:30:00Z","verdict":"smooth","attempts":[{"id":"u3","connector":"2","kwh":10.790,"car_limited":true,"faults":[]}]}
{"site":"Delft Markt","began":"2027-01-04T17:00:00Z","verdict":"troubled","main_fault":{"connector":"1","problem":"slow","cause":{"responsibility":"site","description":"less power than the car asked for"}},"attempts":[{"id":"d1","connector":"1","kwh":10.984,"car_limited":false,"faults":[{"connector":"1","problem":"slow","cause":{"responsibility":"site","description":"less power than the car asked for"}}]}]}
{"site":"Delft Markt","began":"2027-01-04T17:00:00Z","verdict":"troubled","main_fault":{"connector":"2","problem":"slow","cause":{"responsibility":"site","description":"less power than the car asked for"}},"attempts":[{"id":"d2","connector":"2","kwh":10.984,"car_limited":false,"faults":[{"connector":"2","problem":"slow","cause":{"responsibility":"site","description":"less power than the car asked for"}}]}]}
