0d84e540 {"at":"2020-01-01T10:00:00Z","board":{"pages":[[1,{"name":"Home","rows":2,"columns":3}]],"buttons":[]},"fresh":{"page":2,"button":1},"next_episode":1}
8ea93fda {"episode":1,"at":"2020-01-01T10:00:05Z","by":"helper","delta":{"pages":[],"buttons":[[1,{"after":{"place":{"page":1,"row":1,"column":1},"label":"tea"}}]]}}
db23d93d {"episode":1,"at":"2020-01-01T10:00:10Z","by":"helper","delta":{"pages":[],"buttons":[[1,{"before":{"place":{"page":1,"row":1,"column":1},"label":"tea"},"after":{"place":{"page":1,"row":1,"column":1},"label":"tea","recording":"6bbecc9a7eff9eca8b6c6cff9747bc7b85369f972ddb0405e154ca79ac6843b3"}}]]}}
14abeba2 {"episode":2,"at":"2020-01-02T10:00:05Z","by":"screen","delta":{"pages":[],"buttons":[[1,{"before":{"place":{"page":1,"row":1,"column":1},"label":"tea","recording":"6bbecc9a7eff9eca8b6c6cff9747bc7b85369f972ddb0405e154ca79ac6843b3"}}]]}}
5a136036 {"episode":3,"at":"2020-01-03T10:00:05Z","by":"helper","delta":{"pages":[],"buttons":[[2,{"after":{"place":{"page":1,"row":2,"column":1},"label":"milk"}}]]}}
