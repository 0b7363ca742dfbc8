{"book":{"sheets":[{"name":"t.csv","location":"t.csv","mark":"point","separator":44,"columns":[{"header":"Date","role":"label","id":2,"is_gone":false},{"header":"Hold","role":"label","id":3,"is_gone":false},{"header":"Bags","role":"measure","id":4,"is_gone":false}],"rows":[{"number":2,"cells":["06/01/2027","1","4210"],"id":5,"is_gone":false,"is_bare_total":false},{"number":3,"cells":["07/01/2027","1","3980"],"id":6,"is_gone":false,"is_bare_total":false},{"number":4,"cells":["Subtotal","1","8190"],"id":7,"is_gone":false,"is_bare_total":false},{"number":5,"cells":["07/01/2027","2","1605"],"id":8,"is_gone":false,"is_bare_total":false}],"id":1,"is_gone":false}],"last_id":8},"sentences":[{"text":"Hold 2 gave 1,605 bags.","frame":"Hold 2 gave # bags.","heading":"January","terms":["hold","hold 2","gav","bag"],"background":["january"],"subjects":[],"previous":[],"figures":[{"position":{"line":2,"column":13},"numeral":{"amount":{"digits":"1605","places":0},"scale":0,"is_count":true,"is_spelled":false},"spelling":{"text":"1,605","mark":"point","grouping":",","suffix":""},"terms":["hold","hold 2","gav","bag"],"nearby_units":[],"links":[{"source":{"cell":[8,4]},"style":{"scale":0,"places":0,"zeros":0,"direction":"nearest","is_negated":false,"is_count":true}}]}],"edition":2},{"text":"The day came to 5,585 bags.","frame":"The day came to # bags.","heading":"January","terms":["day","cam","bag"],"background":["january"],"subjects":[],"previous":[],"figures":[{"position":{"line":4,"column":17},"numeral":{"amount":{"digits":"5585","places":0},"scale":0,"is_count":true,"is_spelled":false},"spelling":{"text":"5,585","mark":"point","grouping":",","suffix":""},"terms":["day","cam","bag"],"nearby_units":[],"links":[]}],"edition":2},{"text":"Hold 1 gave 8,190 bags.","frame":"Hold 1 gave # bags.","heading":"Totals","terms":["hold","hold 1","gav","bag"],"background":["total"],"subjects":[],"previous":[],"figures":[{"position":{"line":6,"column":13},"numeral":{"amount":{"digits":"8190","places":0},"scale":0,"is_count":true,"is_spelled":false},"spelling":{"text":"8,190","mark":"point","grouping":",","suffix":""},"terms":["hold","hold 1","gav","bag"],"nearby_units":[],"links":[{"source":{"cell":[7,4]},"style":{"scale":0,"places":0,"zeros":0,"direction":"nearest","is_negated":false,"is_count":true}}]}],"edition":2}],"deleted":[],"repeated":[],"outline":[{"subjects":[],"entries":[{"text":"January","heading":"","is_heading":true,"has_figures":false},{"text":"Hold 2 gave 1,605 bags.","heading":"January","is_heading":false,"has_figures":true},{"text":"The day came to 5,585 bags.","heading":"January","is_heading":false,"has_figures":true},{"text":"Totals","heading":"","is_heading":true,"has_figures":false},{"text":"Hold 1 gave 8,190 bags.","heading":"Totals","is_heading":false,"has_figures":true}]}],"former":[],"names":["hold 2","hold 1"]}