{"id":1,"kind":"road","importance":90,"line":[[0,4],[47,4]],"properties":{"name":"Glen Road"}}
{"id":2,"kind":"shelter","importance":5,"point":[2,0],"properties":{"name":"Ridge Hut"}}
{"id":3,"kind":"sight","importance":60,"point":[4,4],"properties":{"name":"Old Mill"}}
{"id":4,"kind":"hazard","importance":5,"point":[22,8],"properties":{"name":"Rockfall"}}
{"id":5,"kind":"sight","importance":30,"point":[17,12],"properties":{"name":"Café"}}
{"id":6,"kind":"lake","importance":50,"point":[3,16],"properties":{"name":"Tarn"}}
{"id":7,"kind":"sight","importance":20,"point":[12,20],"properties":{"name":"The Very Long Stone Row"}}
{"id":10,"kind":"sight","importance":50,"point":[32,0],"properties":{"name":"Well"}}
{"id":11,"kind":"sight","importance":40,"point":[44,0],"properties":{"name":"Arch"}}
{"id":12,"kind":"sight","importance":10,"point":[34,8],"properties":{"name":"Kiln"}}
{"id":13,"kind":"sight","importance":70,"point":[34,9],"properties":{"name":"Abbey"}}
{"id":14,"kind":"sight","importance":50,"point":[24,12],"properties":{"name":1848}}
{"id":15,"kind":"sight","importance":50,"point":[40,12],"properties":{"name":true}}
{"id":16,"kind":"sight","importance":50,"point":[44,12],"properties":{"name":""}}
{"id":17,"kind":"sight","importance":50,"point":[24,16],"properties":{"name":"Up\nper"}}
{"id":18,"kind":"sight","importance":60,"point":[47,20],"properties":{"name":"Fort"}}
{"id":19,"kind":"sight","importance":50,"point":[33,20],"properties":{"name":"Cross"}}
{"id":20,"kind":"sight","importance":40,"point":[24,22],"properties":{"name":"Dam"}}
{"id":21,"kind":"sight","importance":30,"line":[[34,22],[38,22]],"properties":{"name":"Wall"}}
