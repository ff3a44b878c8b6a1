0d84e540 {"at":"2020-01-01T10:00:00Z","board":{"pages":[[1,{"name":"Home","rows":2,"columns":3}]],"buttons":[]},"fresh":{"page":2,"button":1},"next_episode":1}
9857a2b3 {"episode":1,"at":"2020-01-01T10:00:05Z","by":"helper","delta":{"pages":[[2,{"after":{"name":"Drinks","rows":2,"columns":3}}]],"buttons":[[1,{"after":{"place":{"page":1,"row":1,"column":1},"label":"Drinks","opens":2}}]]}}
34de9f33 {"episode":1,"at":"2020-01-01T10:00:10Z","by":"helper","delta":{"pages":[[3,{"after":{"name":"Food","rows":2,"columns":3}}]],"buttons":[[2,{"after":{"place":{"page":1,"row":1,"column":2},"label":"Food","opens":3}}]]}}
2d1f17e7 {"episode":1,"at":"2020-01-01T10:00:15Z","by":"helper","delta":{"pages":[],"buttons":[[3,{"after":{"place":{"page":1,"row":2,"column":1},"label":"thirsty"}}]]}}
a2b2b643 {"episode":1,"at":"2020-01-01T10:00:20Z","by":"helper","delta":{"pages":[],"buttons":[[3,{"before":{"place":{"page":1,"row":2,"column":1},"label":"thirsty"},"after":{"place":{"page":1,"row":2,"column":1},"label":"thirsty","opens":2}}]]}}
4fcc006b {"episode":1,"at":"2020-01-01T10:00:25Z","by":"helper","delta":{"pages":[],"buttons":[[3,{"before":{"place":{"page":1,"row":2,"column":1},"label":"thirsty","opens":2},"after":{"place":{"page":1,"row":2,"column":1},"label":"thirsty","opens":2,"hidden":true}}]]}}
1ee6cb50 {"episode":2,"at":"2020-01-02T10:00:05Z","by":"screen","delta":{"pages":[],"buttons":[[3,{"before":{"place":{"page":1,"row":2,"column":1},"label":"thirsty","opens":2,"hidden":true},"after":{"place":{"page":1,"row":2,"column":1},"label":"thirsty","opens":2}}]]}}
4b772af9 {"episode":2,"at":"2020-01-02T10:00:10Z","by":"screen","delta":{"pages":[],"buttons":[[3,{"before":{"place":{"page":1,"row":2,"column":1},"label":"thirsty","opens":2},"after":{"place":{"page":3,"row":1,"column":1},"label":"thirsty","opens":2}}]]}}
35c1aa93 {"episode":3,"at":"2020-01-03T10:00:05Z","by":"helper","delta":{"pages":[],"buttons":[[1,{"before":{"place":{"page":1,"row":1,"column":1},"label":"Drinks","opens":2}}]]}}
