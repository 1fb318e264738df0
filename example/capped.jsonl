{"type":"mold","id":"M","rated_life":100000,"costs":{"Aoba":1000000}}
{"type":"payment","id":"P1","mold":"M","customer":"Aoba","amount":300000}
{"type":"cap","mold":"M","customer":"Aoba","per_piece":15}
{"type":"part","id":"A","customer":"Aoba","base_price":100,"forecast":100000,"molds":["M"]}
{"type":"ship","id":"S1","part":"A","quantity":20000}
{"type":"forecast","part":"A","total":50000}
{"type":"ship","id":"S2","part":"A","quantity":30000}
