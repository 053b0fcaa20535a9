{"where":{"star":true},"from":0}
{"kind":"sight","from":9}

{"below":90,"from":1}
{"properties":["name"],"from":0}
{"properties":["*"],"from":2}
{"kind":"lake","from":1}
