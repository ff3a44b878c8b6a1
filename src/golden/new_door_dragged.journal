0d84e540 {"at":"2020-01-01T10:00:00Z","board":{"pages":[[1,{"name":"Home","rows":2,"columns":3}]],"buttons":[]},"fresh":{"page":2,"button":1},"next_episode":1}
1caa9ed3 {"episode":1,"at":"2020-01-01T10:00:05Z","by":"helper","delta":{"pages":[[2,{"after":{"name":"Food","rows":2,"columns":3}}]],"buttons":[[1,{"after":{"place":{"page":1,"row":1,"column":1},"label":"Food","opens":2}}]]}}
3c8e8040 {"episode":2,"at":"2020-01-02T10:00:05Z","by":"screen","delta":{"pages":[[3,{"after":{"name":"Drinks","rows":2,"columns":3}}]],"buttons":[[2,{"after":{"place":{"page":1,"row":1,"column":2},"label":"Drinks","opens":3}}]]}}
23eefa3c {"episode":3,"at":"2020-01-03T10:00:05Z","by":"helper","delta":{"pages":[],"buttons":[[3,{"after":{"place":{"page":3,"row":1,"column":1},"label":"tea"}}]]}}
3daf7107 {"episode":4,"at":"2020-01-04T10:00:05Z","by":"screen","delta":{"pages":[],"buttons":[[2,{"before":{"place":{"page":1,"row":1,"column":2},"label":"Drinks","opens":3},"after":{"place":{"page":2,"row":1,"column":1},"label":"Drinks","opens":3}}]]}}
