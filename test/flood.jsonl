{"id":1,"kind":"hazard","importance":0,"area":[[[8,2],[56,2],[56,12],[8,12]]]}
{"id":2,"kind":"shelter","importance":0,"point":[70,4]}
{"id":3,"kind":"sight","importance":9,"point":[76,12],"line":null,"properties":{"name":"Old Mill"}}
