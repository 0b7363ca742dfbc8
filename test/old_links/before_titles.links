{"book":{"sheets":[{"name":"t.csv","location":"t.csv","mark":"point","separator":44,"columns":[{"header":"Vessel:","role":"measure","date_order":"day_first","id":2,"is_gone":false},{"header":"MV Star","role":"measure","date_order":"day_first","id":3,"is_gone":false},{"header":"","role":"measure","date_order":"day_first","id":4,"is_gone":false}],"rows":[{"number":2,"cells":["Hold","Bags","Wet"],"id":5,"is_gone":false,"is_bare_total":false},{"number":3,"cells":["1","500","3"],"id":6,"is_gone":false,"is_bare_total":false},{"number":4,"cells":["2","700","4"],"id":7,"is_gone":false,"is_bare_total":false}],"groups":[],"id":1,"is_gone":false}],"last_id":7,"revisions":[]},"sentences":[{"text":"Hold 1 gave 500 bags.","frame":"Hold 1 gave # bags.","heading":"","terms":["hold","hold 1","gav","bag"],"background":[],"subjects":[],"titles":[],"previous":[],"figures":[{"position":{"line":1,"column":13},"numeral":{"amount":{"digits":"500","places":0},"scale":0,"is_count":true,"is_spelled":false},"spelling":{"text":"500","mark":"point","grouping":",","suffix":""},"terms":["hold","hold 1","gav","bag"],"nearby_units":[],"links":[{"source":{"cell":[6,3]},"style":{"scale":0,"places":0,"zeros":0,"direction":"nearest","is_negated":false,"is_count":true}}]}],"edition":3},{"text":"Hold 1 gave 700 bags.","frame":"Hold 1 gave # bags.","heading":"","terms":["hold","hold 1","gav","bag"],"background":[],"subjects":[],"titles":[],"previous":[],"figures":[{"position":{"line":3,"column":13},"numeral":{"amount":{"digits":"700","places":0},"scale":0,"is_count":true,"is_spelled":false},"spelling":{"text":"700","mark":"point","grouping":",","suffix":""},"terms":["hold","hold 1","gav","bag"],"nearby_units":[],"links":[{"source":{"cell":[7,3]},"style":{"scale":0,"places":0,"zeros":0,"direction":"nearest","is_negated":false,"is_count":true}}]}],"edition":3},{"text":"In all 1,200 bags were landed.","frame":"In all # bags were landed.","heading":"","terms":["total","bag","land"],"background":[],"subjects":[],"titles":[],"previous":[],"figures":[{"position":{"line":5,"column":8},"numeral":{"amount":{"digits":"1200","places":0},"scale":0,"is_count":true,"is_spelled":false},"spelling":{"text":"1,200","mark":"point","grouping":",","suffix":""},"terms":["total","bag","land"],"nearby_units":[],"links":[{"source":{"total":[1,3]},"style":{"scale":0,"places":0,"zeros":0,"direction":"nearest","is_negated":false,"is_count":true}}]}],"edition":3}],"deleted":[],"repeated":[],"outline":[{"subjects":[],"entries":[{"text":"Hold 1 gave 500 bags.","heading":"","is_heading":false,"has_figures":true},{"text":"Hold 1 gave 700 bags.","heading":"","is_heading":false,"has_figures":true},{"text":"In all 1,200 bags were landed.","heading":"","is_heading":false,"has_figures":true}]}],"former":[],"names":[]}