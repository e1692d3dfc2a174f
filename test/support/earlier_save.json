{"day":3,"tram":"clouds","families":[{"name":"Orchard Star","genes":{"cushion":{"first":"absent","second":"absent"},"silver":{"first":"absent","second":"absent"},"frill":{"first":{"follows":"warmth"},"second":"absent"},"bloom":{"first":"steady","second":"steady"},"petals":{"first":"gold","second":"gold"},"blade":{"first":"oval","second":"oval"}}},{"name":"Maiden Lace","genes":{"cushion":{"first":"absent","second":"absent"},"silver":{"first":"absent","second":"absent"},"frill":{"first":"steady","second":"steady"},"bloom":{"first":{"follows":"warmth"},"second":{"follows":"warmth"}},"petals":{"first":"violet","second":"violet"},"blade":{"first":"narrow","second":"narrow"}}},{"name":"Meadow Button","genes":{"cushion":{"first":"steady","second":"steady"},"silver":{"first":{"follows":"sun"},"second":{"follows":"sun"}},"frill":{"first":"absent","second":"absent"},"bloom":{"first":"absent","second":"absent"},"petals":{"first":"blue","second":"blue"},"blade":{"first":"round","second":"round"}}},{"name":"Ghost Velvet","genes":{"cushion":{"first":"absent","second":"absent"},"silver":{"first":{"follows":"fog"},"second":{"follows":"fog"}},"frill":{"first":{"follows":"cold"},"second":{"follows":"fog"}},"bloom":{"first":"absent","second":"absent"},"petals":{"first":"coral","second":"coral"},"blade":{"first":"round","second":"round"}}},{"name":"Moon Cushion","genes":{"cushion":{"first":{"follows":"cold"},"second":{"follows":"cold"}},"silver":{"first":{"follows":"cold"},"second":{"follows":"cold"}},"frill":{"first":"absent","second":"absent"},"bloom":{"first":{"follows":"sun"},"second":{"follows":"sun"}},"petals":{"first":"rose","second":"rose"},"blade":{"first":"oval","second":"oval"}}},{"name":"Morning Bell","genes":{"cushion":{"first":{"follows":"cold"},"second":"absent"},"silver":{"first":{"follows":"cold"},"second":{"follows":"fog"}},"frill":{"first":"absent","second":{"follows":"fog"}},"bloom":{"first":{"follows":"sun"},"second":"absent"},"petals":{"first":"rose","second":"coral"},"blade":{"first":"oval","second":"round"}},"parents":{"mother":4,"father":3}}],"plants":[[{"bed":["orchard",2]},{"family":0,"leaves":["orchard","orchard","orchard","orchard","orchard","orchard","orchard","orchard","orchard","orchard","orchard","orchard","orchard","orchard","orchard","orchard","orchard","orchard","orchard","orchard","orchard","orchard","orchard","orchard"],"fallen":8}],[{"bed":["ferns",2]},{"family":1,"leaves":["ferns","ferns","ferns","ferns","ferns","ferns","ferns","ferns","ferns","ferns","ferns","ferns","ferns","ferns","ferns","ferns","ferns","ferns","ferns","ferns","ferns","ferns","ferns","ferns"],"fallen":8}],[{"bed":["meadow",2]},{"family":2,"leaves":["meadow","meadow","meadow","meadow","meadow","meadow","meadow","meadow","meadow","meadow","meadow","meadow","meadow","meadow","meadow","meadow","meadow","meadow","meadow","meadow","meadow","meadow","meadow","meadow"],"fallen":8}],[{"bed":["clouds",2]},{"family":3,"leaves":["clouds","clouds","clouds","clouds","clouds","clouds","clouds","clouds","clouds","clouds","clouds","clouds","clouds","clouds","clouds","clouds","clouds","clouds","clouds","clouds","clouds","clouds","clouds","clouds"],"fallen":8}],[{"bed":["summit",2]},{"family":4,"leaves":["summit","summit","summit","summit","summit","summit","summit","summit","summit","summit","summit","summit","summit","summit","summit","summit","summit","summit","summit","summit","summit","summit","summit","summit"],"fallen":8}],[{"bed":["clouds",0]},{"family":4,"leaves":["summit","summit","summit","summit","clouds","clouds","clouds","clouds"],"fallen":0}],[{"pot":0},{"family":5,"leaves":[],"fallen":0}]],"trials":[{"family":0,"station":"orchard"},{"family":1,"station":"ferns"},{"family":2,"station":"meadow"},{"family":3,"station":"clouds"},{"family":4,"station":"summit"},{"family":4,"station":"clouds"}]}
