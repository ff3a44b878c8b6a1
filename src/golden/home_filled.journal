99f97471 {"at":"2020-01-01T10:00:00Z","board":{"pages":[[1,{"name":"Home","rows":1,"columns":2}]],"buttons":[]},"fresh":{"page":2,"button":1},"next_episode":1}
8ea93fda {"episode":1,"at":"2020-01-01T10:00:05Z","by":"helper","delta":{"pages":[],"buttons":[[1,{"after":{"place":{"page":1,"row":1,"column":1},"label":"tea"}}]]}}
94a9f67f {"episode":1,"at":"2020-01-01T10:00:10Z","by":"helper","delta":{"pages":[[2,{"after":{"name":"Food","rows":1,"columns":2}}]],"buttons":[[2,{"after":{"place":{"page":1,"row":1,"column":2},"label":"Food","opens":2}}]]}}
f99615b6 {"episode":2,"at":"2020-01-02T10:00:05Z","by":"screen","delta":{"pages":[],"buttons":[[1,{"before":{"place":{"page":1,"row":1,"column":1},"label":"tea"}}]]}}
6ef3ab07 {"episode":3,"at":"2020-01-03T10:00:05Z","by":"helper","delta":{"pages":[],"buttons":[[3,{"after":{"place":{"page":1,"row":1,"column":1},"label":"milk"}}]]}}
