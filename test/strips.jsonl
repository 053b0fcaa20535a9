{"id":1,"kind":"sea","importance":1,"area":[[[0,0],[8,0],[8,4],[0,4]],[[0,4],[8,4],[8,5],[0,5]],[[0,5],[8,5],[8,6],[0,6]],[[0,6],[8,6],[8,7],[0,7]],[[0,7],[8,7],[8,8],[0,8]]]}
