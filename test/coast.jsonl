{"id":1,"kind":"road","importance":90,"line":[[0,20],[60,20]],"properties":{"name":"Coast Road","paved":true}}
{"id":2,"kind":"road","importance":20,"line":[[8,20],[8,40]],"properties":{"name":"Mill Lane","paved":false}}
{"id":3,"kind":"sight","importance":30,"point":[40,8],"properties":{"star":true,"name":"Lighthouse","about":"Open daily in summer"}}
{"id":4,"kind":"sight","importance":60,"point":[100,8],"properties":{"name":"Old Mill","star":"true"}}
{"id":5,"kind":"shelter","importance":5,"point":[24,48],"properties":{"name":"Ridge Hut","beds":12}}
