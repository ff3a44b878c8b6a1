0d84e540 {"at":"2020-01-01T10:00:00Z","board":{"pages":[[1,{"name":"Home","rows":2,"columns":3}]],"buttons":[]},"fresh":{"page":2,"button":1},"next_episode":1}
45c9823c {"episode":1,"at":"2020-01-01T10:00:05Z","by":"helper","delta":{"pages":[],"buttons":[[1,{"after":{"place":{"page":1,"row":1,"column":1},"label":"yes"}}]]}}
bd730ec8 {"episode":1,"at":"2020-01-01T10:00:10Z","by":"helper","delta":{"pages":[[2,{"after":{"name":"Drinks","rows":1,"columns":2}}]],"buttons":[[2,{"after":{"place":{"page":1,"row":1,"column":2},"label":"Drinks","opens":2}}]]}}
8d959800 {"episode":1,"at":"2020-01-01T10:00:15Z","by":"helper","delta":{"pages":[],"buttons":[[3,{"after":{"place":{"page":2,"row":1,"column":1},"label":"tea"}}]]}}
08180be1 {"episode":2,"at":"2020-01-02T10:00:05Z","by":"screen","delta":{"pages":[],"buttons":[[1,{"before":{"place":{"page":1,"row":1,"column":1},"label":"yes"},"after":{"place":{"page":1,"row":2,"column":2},"label":"yes"}}]]}}
5baaf33c {"episode":2,"at":"2020-01-02T10:00:10Z","by":"screen","delta":{"pages":[],"buttons":[[3,{"before":{"place":{"page":2,"row":1,"column":1},"label":"tea"},"after":{"place":{"page":1,"row":2,"column":1},"label":"tea"}}]]}}
7e279c69 {"episode":3,"at":"2020-01-03T10:00:05Z","by":"helper","delta":{"pages":[],"buttons":[[1,{"before":{"place":{"page":1,"row":2,"column":2},"label":"yes"},"after":{"place":{"page":1,"row":2,"column":3},"label":"yes"}}]]}}
5d3f2b76 {"episode":4,"at":"2020-01-04T10:00:05Z","by":"screen","delta":{"pages":[],"buttons":[[1,{"before":{"place":{"page":1,"row":2,"column":3},"label":"yes"},"after":{"place":{"page":1,"row":1,"column":3},"label":"yes"}}]]}}
6f0f87d2 {"episode":4,"at":"2020-01-04T10:00:10Z","by":"screen","delta":{"pages":[[2,{"before":{"name":"Drinks","rows":1,"columns":2}}]],"buttons":[[2,{"before":{"place":{"page":1,"row":1,"column":2},"label":"Drinks","opens":2}}]]}}
eb4bbd2f {"episode":5,"at":"2020-01-05T10:00:05Z","by":"helper","delta":{"pages":[],"buttons":[[4,{"after":{"place":{"page":1,"row":1,"column":2},"label":"milk"}}]]}}
