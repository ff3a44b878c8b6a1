446d485f {"at":"2020-01-01T10:00:00Z","board":{"pages":[[1,{"name":"Home","rows":2,"columns":2}]],"buttons":[]},"fresh":{"page":2,"button":1},"next_episode":1}
34130a76 {"episode":1,"at":"2020-01-01T10:00:05Z","by":"helper","delta":{"pages":[[2,{"after":{"name":"Drinks","rows":1,"columns":2}}]],"buttons":[[1,{"after":{"place":{"page":1,"row":1,"column":2},"label":"Drinks","opens":2}}]]}}
436aed4b {"episode":1,"at":"2020-01-01T10:00:10Z","by":"helper","delta":{"pages":[],"buttons":[[2,{"after":{"place":{"page":2,"row":1,"column":1},"label":"tea"}}]]}}
3fca523e {"episode":1,"at":"2020-01-01T10:00:15Z","by":"helper","delta":{"pages":[],"buttons":[[1,{"before":{"place":{"page":1,"row":1,"column":2},"label":"Drinks","opens":2},"after":{"place":{"page":1,"row":1,"column":2},"label":"Drinks","recording":"03f3ef306333f494f7a9a2029f4f01da0084423275c3cbba970cb7624d76ab28","opens":2}}]]}}
6692a87f {"episode":2,"at":"2020-01-02T10:00:05Z","by":"screen","delta":{"pages":[[2,{"before":{"name":"Drinks","rows":1,"columns":2}}]],"buttons":[[1,{"before":{"place":{"page":1,"row":1,"column":2},"label":"Drinks","recording":"03f3ef306333f494f7a9a2029f4f01da0084423275c3cbba970cb7624d76ab28","opens":2},"after":{"place":{"page":1,"row":1,"column":2},"label":"Drinks","recording":"03f3ef306333f494f7a9a2029f4f01da0084423275c3cbba970cb7624d76ab28"}}],[2,{"before":{"place":{"page":2,"row":1,"column":1},"label":"tea"}}]]}}
358db325 {"episode":3,"at":"2020-01-03T10:00:05Z","by":"helper","delta":{"pages":[],"buttons":[[1,{"before":{"place":{"page":1,"row":1,"column":2},"label":"Drinks","recording":"03f3ef306333f494f7a9a2029f4f01da0084423275c3cbba970cb7624d76ab28"}}]]}}
