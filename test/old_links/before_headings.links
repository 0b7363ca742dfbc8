{"book":{"sheets":[{"name":"t.csv","location":"t.csv","mark":"point","separator":44,"columns":[{"header":"Hold","role":"label","id":2,"is_gone":false},{"header":"Bags","role":"measure","id":3,"is_gone":false},{"header":"Wet","role":"measure","id":4,"is_gone":false}],"rows":[{"number":2,"cells":["1","24874","12"],"id":5,"is_gone":false},{"number":3,"cells":["2","16370","4"],"id":6,"is_gone":false},{"number":4,"cells":["","41244","16"],"id":7,"is_gone":false}],"id":1,"is_gone":false}],"last_id":7},"sentences":[{"text":"12 were wet.","frame":"# were wet.","heading":"Hold 2","terms":["wet"],"background":["hold","hold 2"],"figures":[{"position":{"line":2,"column":1},"numeral":{"amount":{"digits":"12","places":0},"scale":0,"is_count":false,"is_spelled":false},"spelling":{"text":"12","mark":"point","grouping":",","suffix":""},"terms":["wet"],"nearby_units":[],"links":[{"source":{"cell":[5,4]},"style":{"scale":0,"places":0,"zeros":0,"direction":"nearest","is_negated":false,"is_count":false}}]}],"edition":2},{"text":"In all 41,244 bags.","frame":"In all # bags.","heading":"Totals","terms":["total","bag"],"background":["total"],"figures":[{"position":{"line":4,"column":8},"numeral":{"amount":{"digits":"41244","places":0},"scale":0,"is_count":true,"is_spelled":false},"spelling":{"text":"41,244","mark":"point","grouping":",","suffix":""},"terms":["total","bag"],"nearby_units":[],"links":[{"source":{"cell":[7,3]},"style":{"scale":0,"places":0,"zeros":0,"direction":"nearest","is_negated":false,"is_count":true}}]}],"edition":2}],"deleted":[],"former":[],"names":["hold 2"]}