{"id":1,"kind":"river","importance":50,"area":[[[8,8],[40,8],[40,16],[152,16],[152,8],[184,8],[184,28],[152,28],[152,18],[40,18],[40,28],[8,28]]]}
{"id":2,"kind":"lake","importance":50,"area":[[[8,36],[40,36],[40,44],[152,44],[152,36],[184,36],[184,56],[152,56],[152,46],[40,46],[40,56],[8,56]]]}
