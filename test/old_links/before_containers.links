{"book":{"sheets":[{"name":"t.csv","mark":"point","columns":[{"header":"Container","role":"label","id":2,"is_gone":false},{"header":"Damaged","role":"measure","id":3,"is_gone":false}],"rows":[{"number":2,"cells":["MSKU1234567","14"],"id":4,"is_gone":false},{"number":3,"cells":["TGHU7654321","14"],"id":5,"is_gone":false}],"id":1,"is_gone":false}],"last_id":5},"sentences":[{"text":"MSKU 123456-7 had 14 damaged.","frame":"MSKU 123456-7 had # damaged.","heading":"","terms":["msku","msku 123456","123456","msku 7","damag"],"background":[],"figures":[{"position":{"line":1,"column":19},"numeral":{"amount":{"digits":"14","places":0},"scale":0,"is_count":false,"is_spelled":false},"spelling":{"text":"14","mark":"point","grouping":",","suffix":""},"terms":["msku","msku 123456","123456","msku 7","damag"],"nearby_units":[],"links":[{"source":{"cell":[5,3]},"style":{"scale":0,"places":0,"zeros":0,"direction":"nearest","is_negated":false}}]}]}],"deleted":[],"former":[]}