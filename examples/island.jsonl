{"id":1,"kind":"sea","importance":100,"area":[[[0,0],[4096,0],[4096,4096],[0,4096]],[[700,1300],[1000,800],[1600,600],[2100,750],[2500,550],[3100,700],[3450,1200],[3300,1800],[3550,2400],[3200,3100],[2600,3400],[2200,2950],[1800,2900],[1500,3400],[900,3200],[550,2500],[800,1900]]],"properties":{"name":"Grey Sound"}}
{"id":2,"kind":"lake","importance":70,"area":[[[1500,1500],[1900,1350],[2250,1600],[2150,2000],[1700,2100],[1420,1850]]],"properties":{"name":"Mirror Lake"}}
{"id":3,"kind":"forest","importance":40,"area":[[[2550,2150],[3100,2050],[3250,2500],[2950,2950],[2600,2800]]],"properties":{"name":"Elk Wood"}}
{"id":4,"kind":"river","importance":50,"line":[[1900,2060],[1950,2350],[2050,2600],[2000,2925]],"properties":{"name":"Mill Beck"}}
{"id":5,"kind":"road","importance":90,"line":[[1150,3050],[950,2450],[1100,1800],[1150,1200],[1700,950],[2400,1050],[2550,1650],[2350,2450],[1550,2600],[1150,3050]],"properties":{"name":"Ring Road","paved":true}}
{"id":6,"kind":"trail","importance":30,"line":[[2400,1050],[2700,900],[2950,1100],[3000,1500],[2800,1750]],"properties":{"name":"Ridge Path","paved":false}}
{"id":7,"kind":"sight","importance":60,"point":[1300,3150],"properties":{"name":"Lighthouse","fee":4.50}}
{"id":8,"kind":"sight","importance":20,"point":[1750,2350],"properties":{"name":"Old Mill","fee":4.50}}
{"id":9,"kind":"sight","importance":10,"point":[1500,1250],"properties":{"name":"Standing Stone"}}
{"id":10,"kind":"shelter","importance":5,"point":[2800,1750],"properties":{"name":"Ridge Hut","beds":12}}
{"id":11,"kind":"hazard","importance":5,"area":[[[3080,1000],[3250,1150],[3200,1450],[3100,1350]]],"properties":{"name":"Rockfall"}}
