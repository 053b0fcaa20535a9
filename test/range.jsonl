{"id":1,"kind":"hazard","importance":3,"area":[[[2,2],[12,2],[12,20],[2,20]],[[12,2],[20,2],[20,20],[12,20]]]}
{"id":2,"kind":"road","importance":99,"line":[[0,10],[23,10]]}
