{"where":{"name":"Lighthouse"},"from":0}
{"kind":"sight","from":3}
{"below":40,"from":2}
{"properties":["name"],"from":1}
{"properties":["*"],"from":4}
