{"book":{"sheets":[{"name":"t.csv","location":"t.csv","mark":"point","separator":44,"columns":[{"header":"Hold","role":"label","date_order":"day_first","id":2,"is_gone":false},{"header":"Shift","role":"label","date_order":"day_first","id":3,"is_gone":false},{"header":"Bags","role":"measure","date_order":"day_first","id":4,"is_gone":false}],"rows":[{"number":2,"cells":["1","Day","4210"],"id":5,"is_gone":false,"is_bare_total":false},{"number":3,"cells":["","Night","3980"],"id":6,"is_gone":false,"is_bare_total":false},{"number":4,"cells":["2","Day","5120"],"id":9,"is_gone":false,"is_bare_total":false},{"number":5,"cells":["","Night","4890"],"id":10,"is_gone":false,"is_bare_total":false},{"number":6,"cells":["","","18200"],"id":11,"is_gone":false,"is_bare_total":true},{"number":4,"cells":["","Evening","315"],"id":7,"is_gone":true,"is_bare_total":false}],"groups":[],"id":1,"is_gone":false}],"last_id":11,"revisions":[]},"sentences":[{"text":"By night we had 3,980 bags.","frame":"By night we had # bags.","heading":"","terms":["night","bag"],"background":[],"subjects":[],"titles":[],"previous":[],"figures":[{"position":{"line":1,"column":17},"numeral":{"amount":{"digits":"3980","places":0},"scale":0,"is_count":true,"is_spelled":false},"spelling":{"text":"3,980","mark":"point","grouping":",","suffix":""},"terms":["night","bag"],"nearby_units":[],"links":[{"source":{"cell":[6,4]},"style":{"scale":0,"places":0,"zeros":0,"direction":"nearest","is_negated":false,"is_count":true}}]}],"edition":3},{"text":"The evening gave 315 bags.","frame":"The evening gave # bags.","heading":"","terms":["even","gav","bag"],"background":[],"subjects":[],"titles":[],"previous":[],"figures":[{"position":{"line":3,"column":18},"numeral":{"amount":{"digits":"315","places":0},"scale":0,"is_count":true,"is_spelled":false},"spelling":{"text":"315","mark":"point","grouping":",","suffix":""},"terms":["even","gav","bag"],"nearby_units":[],"links":[{"source":{"cell":[7,4]},"style":{"scale":0,"places":0,"zeros":0,"direction":"nearest","is_negated":false,"is_count":true}}]}],"edition":3},{"text":"In all 8,505 bags were landed.","frame":"In all # bags were landed.","heading":"","terms":["total","bag","land"],"background":[],"subjects":[],"titles":[],"previous":[],"figures":[{"position":{"line":5,"column":8},"numeral":{"amount":{"digits":"8505","places":0},"scale":0,"is_count":true,"is_spelled":false},"spelling":{"text":"8,505","mark":"point","grouping":",","suffix":""},"terms":["total","bag","land"],"nearby_units":[],"links":[{"source":{"total":[1,4]},"style":{"scale":0,"places":0,"zeros":0,"direction":"nearest","is_negated":false,"is_count":true}}]}],"edition":3},{"text":"Hold 2 gave 10,010 bags.","frame":"Hold 2 gave # bags.","heading":"","terms":["hold","hold 2","gav","bag"],"background":[],"subjects":[],"titles":[],"previous":[],"figures":[{"position":{"line":7,"column":13},"numeral":{"amount":{"digits":"10010","places":0},"scale":0,"is_count":true,"is_spelled":false},"spelling":{"text":"10,010","mark":"point","grouping":",","suffix":""},"terms":["hold","hold 2","gav","bag"],"nearby_units":[],"links":[]}],"edition":3}],"deleted":[],"repeated":[],"outline":[{"subjects":[],"entries":[{"text":"By night we had 3,980 bags.","heading":"","is_heading":false,"has_figures":true},{"text":"The evening gave 315 bags.","heading":"","is_heading":false,"has_figures":true},{"text":"In all 8,505 bags were landed.","heading":"","is_heading":false,"has_figures":true},{"text":"Hold 2 gave 10,010 bags.","heading":"","is_heading":false,"has_figures":true}]}],"former":[[{"total":[1,4]},{"amount":{"digits":"8505","places":0}}],[{"cell":[7,4]},{"amount":{"digits":"315","places":0}}]],"names":["hold 2"]}