{"book":{"sheets":[{"name":"a.csv","location":"s/a.csv","mark":"point","separator":44,"columns":[{"header":"Lot","role":"label","date_order":"day_first","id":2,"is_gone":false},{"header":"Drums","role":"measure","date_order":"day_first","id":3,"is_gone":false}],"rows":[{"number":2,"cells":["B5","77"],"id":11,"is_gone":false,"is_bare_total":false},{"number":3,"cells":["B6","5120"],"id":12,"is_gone":false,"is_bare_total":false}],"groups":[],"id":1,"is_gone":false},{"name":"b.csv","location":"s/b.csv","mark":"point","separator":44,"columns":[{"header":"Hold","role":"label","date_order":"day_first","id":5,"is_gone":false},{"header":"Bags","role":"measure","date_order":"day_first","id":6,"is_gone":false},{"header":"Net (t)","role":"measure","unit":"tonne","date_order":"day_first","id":7,"is_gone":false}],"rows":[{"number":2,"cells":["1","4210","210.5"],"id":13,"is_gone":false,"is_bare_total":false},{"number":3,"cells":["2","5130",""],"id":14,"is_gone":false,"is_bare_total":false},{"number":4,"cells":["2","4880",""],"id":15,"is_gone":false,"is_bare_total":false},{"number":5,"cells":["2","10010",""],"id":16,"is_gone":false,"is_bare_total":false,"blanks":{"count":1,"were_typed":false}}],"groups":[{"id":1,"labels":[{"column":5,"text":"1"}]}],"id":4,"is_gone":false},{"name":"c.csv","location":"s/c.csv","mark":"point","separator":44,"columns":[{"header":"Item","role":"label","date_order":"day_first","id":9,"is_gone":false},{"header":"Hold 3","role":"measure","date_order":"day_first","id":10,"is_gone":false}],"rows":[{"number":2,"cells":["Wet bags","12"],"id":17,"is_gone":false,"is_bare_total":false},{"number":3,"cells":["Net (kg)","1243700"],"id":18,"is_gone":false,"is_bare_total":false}],"groups":[],"id":8,"is_gone":false}],"last_id":18,"revisions":[]},"sentences":[{"text":"It gave 5,120 drums.","frame":"It gave # drums.","heading":"Lot B5","terms":["gav","drum"],"background":["lot","lot b","lot 5"],"subjects":[["lot b","lot 5"]],"titles":["lot","lot b","lot 5"],"previous":[],"figures":[{"position":{"line":2,"column":9},"numeral":{"amount":{"digits":"5120","places":0},"scale":0,"is_count":true,"is_spelled":false},"spelling":{"text":"5,120","mark":"point","grouping":",","suffix":""},"terms":["gav","drum"],"nearby_units":[],"links":[{"source":{"cell":[12,3]},"style":{"scale":0,"places":0,"zeros":0,"direction":"nearest","is_negated":false,"is_count":true}}]}],"edition":3},{"text":"Hold 1 gave 4,210 bags/210.5 t.","frame":"Hold 1 gave # bags/210.5 t.","heading":"Holds","terms":["hold","hold 1","gav","bag","bag 210","210","bag 5"],"background":["hold"],"subjects":[],"titles":["hold"],"previous":[],"figures":[{"position":{"line":4,"column":13},"numeral":{"amount":{"digits":"4210","places":0},"scale":0,"is_count":false,"is_spelled":false},"spelling":{"text":"4,210","mark":"point","grouping":",","suffix":""},"terms":["hold","hold 1","gav","bag","bag 210","210","bag 5"],"nearby_units":[],"links":[{"source":{"group":[4,1,6]},"style":{"scale":0,"places":0,"zeros":0,"direction":"nearest","is_negated":false,"is_count":false}}]}],"edition":3},{"text":"Hold 2 gave 10,010 bags.","frame":"Hold 2 gave # bags.","heading":"Holds","terms":["hold","hold 2","gav","bag"],"background":["hold"],"subjects":[],"titles":["hold"],"previous":[],"figures":[{"position":{"line":6,"column":13},"numeral":{"amount":{"digits":"10010","places":0},"scale":0,"is_count":true,"is_spelled":false},"spelling":{"text":"10,010","mark":"point","grouping":",","suffix":""},"terms":["hold","hold 2","gav","bag"],"nearby_units":[],"links":[{"source":{"cell":[16,6]},"style":{"scale":0,"places":0,"zeros":0,"direction":"nearest","is_negated":false,"is_count":true}}]}],"edition":3},{"text":"Hold 3 had 12 wet bags and gave 1,243.7 t.","frame":"Hold 3 had # wet bags and gave #.","heading":"Holds","terms":["hold","hold 3","wet","bag","gav"],"background":["hold"],"subjects":[],"titles":["hold"],"previous":[],"figures":[{"position":{"line":8,"column":12},"numeral":{"amount":{"digits":"12","places":0},"scale":0,"is_count":true,"is_spelled":false},"spelling":{"text":"12","mark":"point","grouping":",","suffix":""},"terms":["hold","hold 3","wet","bag"],"nearby_units":["tonne"],"links":[{"source":{"cell":[17,10]},"style":{"scale":0,"places":0,"zeros":0,"direction":"nearest","is_negated":false,"is_count":true}}]},{"position":{"line":8,"column":33},"numeral":{"amount":{"digits":"12437","places":1},"scale":0,"unit":"tonne","is_count":false,"is_spelled":false},"spelling":{"text":"1,243.7 t","mark":"point","grouping":",","suffix":" t"},"terms":["gav","hold 3"],"nearby_units":["tonne"],"links":[{"source":{"total":[8,10]},"style":{"conversion":{"assumed":"kilogram","shown":"tonne"},"scale":0,"places":1,"zeros":0,"direction":"nearest","is_negated":false,"is_count":false}}]}],"edition":3}],"deleted":[],"repeated":[],"outline":[{"subjects":[["lot b","lot 5"]],"entries":[{"text":"Lot B5","heading":"","is_heading":true,"has_figures":false},{"text":"It gave 5,120 drums.","heading":"Lot B5","is_heading":false,"has_figures":true}]},{"subjects":[],"entries":[{"text":"Holds","heading":"","is_heading":true,"has_figures":false},{"text":"Hold 1 gave 4,210 bags/210.5 t.","heading":"Holds","is_heading":false,"has_figures":true},{"text":"Hold 2 gave 10,010 bags.","heading":"Holds","is_heading":false,"has_figures":true},{"text":"Hold 3 had 12 wet bags and gave 1,243.7 t.","heading":"Holds","is_heading":false,"has_figures":true}]}],"former":[],"names":["hold 1","hold 2","hold 3"]}