{"id":1,"kind":"hazard","importance":0,"area":[[[0,0],[10,0],[10,10],[0,10]],[[10,0],[20,0],[20,5],[40,5],[20,5],[20,10],[10,10]]]}
{"id":2,"kind":"lake","importance":5,"area":[[[50,0],[90,0],[90,40],[50,40],[50,0],[60,10],[60,20],[70,20],[70,10],[60,10]]]}
{"id":3,"kind":"river","importance":3,"area":[[[2,50],[42,50],[42,90],[2,90]],[[10,60],[20,60],[20,70],[10,70]],[[20,60],[30,60],[30,70],[20,70]]]}
