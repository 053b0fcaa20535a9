{"id":1,"kind":"sea","importance":1,"area":[[[0,0],[100,0],[98,64],[98,128],[100,192],[0,192]],[[192,0],[192,192],[100,192],[98,128],[98,64],[100,0]]]}
