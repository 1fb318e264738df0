{"type":"mold","id":"RING","rated_life":80000,"costs":{"青葉電機":1200000}}
{"type":"mold","id":"CAP","rated_life":200000,"costs":{"青葉電機":300000}}
{"type":"part","id":"R-10","customer":"青葉電機","base_price":180,"forecast":100000,"molds":["RING","CAP"]}
{"type":"part","id":"R-20","customer":"青葉電機","base_price":95.5,"forecast":50000,"molds":["RING"]}
{"type":"ship","id":"S1","part":"R-10","quantity":40000}
{"type":"reject","shipment":"S1","quantity":500}
{"type":"forecast","part":"R-10","total":70000}
{"type":"scrap","part":"R-20","quantity":20000}
{"type":"replace","mold":"RING","cost":1000000}
{"type":"discontinue","part":"R-10"}
{"type":"cost","mold":"RING","customer":"青葉電機","cost":1150000}
{"type":"ship","id":"S2","part":"R-20","quantity":52000}
{"type":"reject","shipment":"S2","quantity":300}
{"type":"mold","id":"RING-2","rated_life":80000,"costs":{"青葉電機":450000}}
{"type":"forecast","part":"R-20","total":111700}
{"type":"redesign","part":"R-20","molds":["RING-2"],"base_price":92}
