{"book":{"sheets":[{"name":"t.csv","location":"t.csv","mark":"point","separator":44,"columns":[{"header":"Hold","role":"label","date_order":"day_first","id":2,"is_gone":false},{"header":"Bags","role":"measure","date_order":"day_first","id":3,"is_gone":false}],"rows":[{"number":2,"cells":["1","4200"],"id":4,"is_gone":false,"is_bare_total":false,"is_subtotal":false},{"number":3,"cells":["1","3980"],"id":5,"is_gone":false,"is_bare_total":false,"is_subtotal":false},{"number":4,"cells":["","8190"],"id":6,"is_gone":false,"is_bare_total":true,"is_subtotal":true,"blanks":{"count":1,"were_typed":false}},{"number":5,"cells":["2","5120"],"id":7,"is_gone":false,"is_bare_total":false,"is_subtotal":false},{"number":6,"cells":["","13310"],"id":8,"is_gone":false,"is_bare_total":true,"is_subtotal":false,"blanks":{"count":1,"were_typed":false}}],"groups":[{"id":1,"labels":[{"column":2,"text":"1"}]}],"id":1,"is_gone":false}],"last_id":8,"revisions":[{"removed":{"name":"t.csv","location":"t.csv","mark":"point","separator":44,"columns":[{"header":"Hold","role":"label","date_order":"day_first","id":2,"is_gone":false},{"header":"Bags","role":"measure","date_order":"day_first","id":3,"is_gone":false}],"rows":[{"number":2,"cells":["1","4210"],"id":4,"is_gone":false,"is_bare_total":false,"is_subtotal":false}],"groups":[],"id":1,"is_gone":false},"added":{"name":"t.csv","location":"t.csv","mark":"point","separator":44,"columns":[{"header":"Hold","role":"label","date_order":"day_first","id":2,"is_gone":false},{"header":"Bags","role":"measure","date_order":"day_first","id":3,"is_gone":false}],"rows":[{"number":2,"cells":["1","4200"],"id":4,"is_gone":false,"is_bare_total":false,"is_subtotal":false}],"groups":[],"id":1,"is_gone":false}}],"departures":[],"knows_titles":true},"sentences":[{"text":"Hold 1 gave 8,190 bags.","frame":"Hold 1 gave # bags.","heading":"","terms":["hold","hold 1","gav","bag"],"background":[],"subjects":[],"titles":[],"previous":[],"figures":[{"position":{"line":1,"column":13},"numeral":{"amount":{"digits":"8190","places":0},"scale":0,"is_count":true,"is_spelled":false},"spelling":{"text":"8,190","mark":"point","grouping":",","suffix":""},"terms":["hold","hold 1","gav","bag"],"nearby_units":[],"links":[{"source":{"group":[1,1,3]},"style":{"scale":0,"places":0,"zeros":0,"direction":"nearest","is_negated":false,"is_count":true}}]}],"edition":4},{"text":"In all 13,310 bags were landed.","frame":"In all # bags were landed.","heading":"","terms":["total","bag","land"],"background":[],"subjects":[],"titles":[],"previous":[],"figures":[{"position":{"line":3,"column":8},"numeral":{"amount":{"digits":"13310","places":0},"scale":0,"is_count":true,"is_spelled":false},"spelling":{"text":"13,310","mark":"point","grouping":",","suffix":""},"terms":["total","bag","land"],"nearby_units":[],"links":[{"source":{"total":[1,3]},"style":{"scale":0,"places":0,"zeros":0,"direction":"nearest","is_negated":false,"is_count":true}}]}],"edition":4}],"deleted":[],"repeated":[],"outline":[{"subjects":[],"entries":[{"text":"Hold 1 gave 8,190 bags.","heading":"","is_heading":false,"has_figures":true},{"text":"In all 13,310 bags were landed.","heading":"","is_heading":false,"has_figures":true}]}],"former":[[{"total":[1,3]},{"amount":{"digits":"13310","places":0}}],[{"group":[1,1,3]},{"amount":{"digits":"8190","places":0}}],[{"cell":[4,3]},{"amount":{"digits":"4210","places":0}}]],"names":["hold 1"]}