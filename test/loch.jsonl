{"id":1,"kind":"lake","importance":1,"area":[[[0,20],[160,0],[3040,0],[3200,20],[3040,47],[160,47]],[[1590,4],[1620,20],[1590,40],[1560,20]]]}
