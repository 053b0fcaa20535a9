{"id":1,"kind":"sea","importance":1,"area":[[[0,0],[300001,0],[700003,1048576],[0,1048576]],[[300001,0],[1048576,0],[1048576,524288],[500002,524288]],[[500002,524288],[1048576,524288],[1048576,1048576],[700003,1048576]]]}
