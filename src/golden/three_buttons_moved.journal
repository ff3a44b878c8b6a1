0d84e540 {"at":"2020-01-01T10:00:00Z","board":{"pages":[[1,{"name":"Home","rows":2,"columns":3}]],"buttons":[]},"fresh":{"page":2,"button":1},"next_episode":1}
45c9823c {"episode":1,"at":"2020-01-01T10:00:05Z","by":"helper","delta":{"pages":[],"buttons":[[1,{"after":{"place":{"page":1,"row":1,"column":1},"label":"yes"}}]]}}
486fe925 {"episode":1,"at":"2020-01-01T10:00:10Z","by":"helper","delta":{"pages":[],"buttons":[[2,{"after":{"place":{"page":1,"row":1,"column":2},"label":"no"}}]]}}
408ce622 {"episode":1,"at":"2020-01-01T10:00:15Z","by":"helper","delta":{"pages":[],"buttons":[[3,{"after":{"place":{"page":1,"row":1,"column":3},"label":"tea"}}]]}}
3160a6a1 {"episode":2,"at":"2020-01-02T10:00:05Z","by":"screen","delta":{"pages":[],"buttons":[[1,{"before":{"place":{"page":1,"row":1,"column":1},"label":"yes"},"after":{"place":{"page":1,"row":2,"column":1},"label":"yes"}}]]}}
a26f849d {"episode":2,"at":"2020-01-02T10:00:10Z","by":"screen","delta":{"pages":[],"buttons":[[2,{"before":{"place":{"page":1,"row":1,"column":2},"label":"no"},"after":{"place":{"page":1,"row":2,"column":2},"label":"no"}}]]}}
5e95c8ef {"episode":2,"at":"2020-01-02T10:00:15Z","by":"screen","delta":{"pages":[],"buttons":[[3,{"before":{"place":{"page":1,"row":1,"column":3},"label":"tea"},"after":{"place":{"page":1,"row":2,"column":3},"label":"tea"}}]]}}
