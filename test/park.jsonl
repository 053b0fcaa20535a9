{"id":1,"kind":"shelter","importance":5,"area":[[[2,2],[7,2],[7,13],[2,13]]]}
{"id":2,"kind":"hazard","importance":5,"point":[4,8]}
{"id":3,"kind":"hazard","importance":5,"area":[[[10,4],[14,4],[14,11],[10,11]]]}
{"id":4,"kind":"shelter","importance":5,"point":[12,6]}
{"id":5,"kind":"shelter","importance":5,"point":[20,4]}
{"id":6,"kind":"hazard","importance":5,"point":[21,4]}
{"id":7,"kind":"road","importance":90,"line":[[0,8],[31,8]]}
