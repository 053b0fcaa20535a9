{"id":1,"kind":"sea","importance":9,"area":[[[-16,16],[32,16],[32,48],[-16,48]]]}
{"id":2,"kind":"road","importance":7,"line":[[1,2],[12,2],[26,9]],"properties":{"name":"Bay Road","toll":false}}
{"id":3,"kind":"lake","importance":5,"area":[[[2,8],[10,8],[10,14],[2,14]]]}
{"id":4,"kind":"sight","importance":1,"point":[13,12],"properties":{"name":"Mill","fee":2.50}}
{"id":5,"kind":"shelter","importance":0,"point":[4,5],"properties":{"name":"Hut"}}
{"id":6,"kind":"hazard","importance":0,"point":[28,14],"properties":{"name":"Cliff"}}
