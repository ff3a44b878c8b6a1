99f97471 {"at":"2020-01-01T10:00:00Z","board":{"pages":[[1,{"name":"Home","rows":1,"columns":2}]],"buttons":[]},"fresh":{"page":2,"button":1},"next_episode":1}
45c9823c {"episode":1,"at":"2020-01-01T10:00:05Z","by":"helper","delta":{"pages":[],"buttons":[[1,{"after":{"place":{"page":1,"row":1,"column":1},"label":"yes"}}]]}}
f0ef6907 {"episode":2,"at":"2020-01-02T10:00:05Z","by":"screen","delta":{"pages":[],"buttons":[[2,{"after":{"place":{"page":1,"row":1,"column":2},"label":"zz"}}]]}}
d779fea3 {"episode":3,"at":"2020-01-03T10:00:05Z","by":"helper","delta":{"pages":[],"buttons":[[1,{"before":{"place":{"page":1,"row":1,"column":1},"label":"yes"},"after":{"place":{"page":1,"row":1,"column":1},"label":"yes please"}}]]}}
8dc32d0b {"episode":4,"at":"2020-01-04T10:00:05Z","by":"screen","delta":{"pages":[],"buttons":[[2,{"before":{"place":{"page":1,"row":1,"column":2},"label":"zz"}}]]}}
63e10ede {"episode":5,"at":"2020-01-05T10:00:05Z","by":"helper","delta":{"pages":[],"buttons":[[3,{"after":{"place":{"page":1,"row":1,"column":2},"label":"no"}}]]}}
