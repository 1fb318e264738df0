{"type":"mold","id":"M","rated_life":200000,"costs":{"Aoba":1000000}}
{"type":"part","id":"A","customer":"Aoba","base_price":100,"forecast":100000,"molds":["M"]}
{"type":"ship","id":"S1","part":"A","quantity":40000}
{"type":"forecast","part":"A","total":80000}
{"type":"ship","id":"S2","part":"A","quantity":20000}
{"type":"discontinue","part":"A"}
