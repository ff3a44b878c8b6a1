0d84e540 {"at":"2020-01-01T10:00:00Z","board":{"pages":[[1,{"name":"Home","rows":2,"columns":3}]],"buttons":[]},"fresh":{"page":2,"button":1},"next_episode":1}
45c9823c {"episode":1,"at":"2020-01-01T10:00:05Z","by":"helper","delta":{"pages":[],"buttons":[[1,{"after":{"place":{"page":1,"row":1,"column":1},"label":"yes"}}]]}}
995bf7a9 {"episode":1,"at":"2020-01-01T10:00:10Z","by":"helper","delta":{"pages":[],"buttons":[[2,{"after":{"place":{"page":1,"row":1,"column":2},"label":"tea"}}]]}}
4924becc {"episode":1,"at":"2020-01-01T10:00:15Z","by":"helper","delta":{"pages":[],"buttons":[[3,{"after":{"place":{"page":1,"row":1,"column":3},"label":"no"}}]]}}
2b44f04b {"episode":2,"at":"2020-01-02T10:00:05Z","by":"screen","delta":{"pages":[],"buttons":[[2,{"before":{"place":{"page":1,"row":1,"column":2},"label":"tea"}}]]}}
4d553d6a {"episode":3,"at":"2020-01-03T10:00:05Z","by":"helper","delta":{"pages":[],"buttons":[[4,{"after":{"place":{"page":1,"row":1,"column":2},"label":"milk"}}]]}}
6000c0ca {"episode":3,"at":"2020-01-03T10:00:10Z","by":"helper","delta":{"pages":[],"buttons":[[4,{"before":{"place":{"page":1,"row":1,"column":2},"label":"milk"},"after":{"place":{"page":1,"row":1,"column":2},"label":"milk","recording":"8825e76530f87ff5c737b3254c6936bc0a90bba3a10a91bbba739268208d378a"}}]]}}
