{"id":1,"kind":"lake","importance":9,"area":[[[0,0],[20,0],[20,20],[0,20]],[[30,0],[90,0],[90,1],[30,1]]]}
{"id":2,"kind":"forest","importance":8,"area":[[[0,30],[90,30],[90,31],[0,31]]]}
{"id":3,"kind":"lake","importance":7,"area":[[[0,53],[10,50],[80,50],[90,53],[80,56],[10,56]],[[40,51],[50,51],[50,55],[40,55]]]}
