d6cab679 {"at":"2020-01-01T10:00:00Z","board":{"pages":[[1,{"name":"Home","rows":3,"columns":4}]],"buttons":[]},"fresh":{"page":2,"button":1},"next_episode":1}
45c9823c {"episode":1,"at":"2020-01-01T10:00:05Z","by":"helper","delta":{"pages":[],"buttons":[[1,{"after":{"place":{"page":1,"row":1,"column":1},"label":"yes"}}]]}}
995bf7a9 {"episode":1,"at":"2020-01-01T10:00:10Z","by":"helper","delta":{"pages":[],"buttons":[[2,{"after":{"place":{"page":1,"row":1,"column":2},"label":"tea"}}]]}}
47279a54 {"episode":1,"at":"2020-01-01T10:00:15Z","by":"helper","delta":{"pages":[],"buttons":[[3,{"after":{"place":{"page":1,"row":1,"column":3},"label":"help"}}]]}}
e4f34f10 {"episode":1,"at":"2020-01-01T10:00:20Z","by":"helper","delta":{"pages":[],"buttons":[[3,{"before":{"place":{"page":1,"row":1,"column":3},"label":"help"},"after":{"place":{"page":1,"row":1,"column":3},"label":"help","recording":"cba06b5736faf67e54b07b561eae94395e774c517a7d910a54369e1263ccfbd4"}}]]}}
8593a4a7 {"episode":2,"at":"2020-01-02T10:00:05Z","by":"screen","delta":{"pages":[],"buttons":[[2,{"before":{"place":{"page":1,"row":1,"column":2},"label":"tea"},"after":{"place":{"page":1,"row":2,"column":2},"label":"tea"}}]]}}
ca99752c {"episode":2,"at":"2020-01-02T10:00:10Z","by":"screen","delta":{"pages":[],"buttons":[[3,{"before":{"place":{"page":1,"row":1,"column":3},"label":"help","recording":"cba06b5736faf67e54b07b561eae94395e774c517a7d910a54369e1263ccfbd4"},"after":{"place":{"page":1,"row":2,"column":3},"label":"help","recording":"cba06b5736faf67e54b07b561eae94395e774c517a7d910a54369e1263ccfbd4"}}]]}}
3b469512 {"episode":3,"at":"2020-01-03T10:00:05Z","by":"helper","delta":{"pages":[],"buttons":[[3,{"before":{"place":{"page":1,"row":2,"column":3},"label":"help","recording":"cba06b5736faf67e54b07b561eae94395e774c517a7d910a54369e1263ccfbd4"},"after":{"place":{"page":1,"row":2,"column":3},"label":"help","recording":"11507a0e2f5e69d5dfa40a62a1bd7b6ee57e6bcd85c67c9b8431b36fff21c437"}}]]}}
1e7e8088 {"episode":4,"at":"2020-01-04T10:00:05Z","by":"screen","delta":{"pages":[],"buttons":[[2,{"before":{"place":{"page":1,"row":2,"column":2},"label":"tea"},"after":{"place":{"page":1,"row":3,"column":2},"label":"tea"}}]]}}
6a4e1400 {"episode":4,"at":"2020-01-04T10:00:10Z","by":"screen","delta":{"pages":[],"buttons":[[3,{"before":{"place":{"page":1,"row":2,"column":3},"label":"help","recording":"11507a0e2f5e69d5dfa40a62a1bd7b6ee57e6bcd85c67c9b8431b36fff21c437"}}]]}}
86cd4e75 {"episode":5,"at":"2020-01-05T10:00:05Z","by":"helper","delta":{"pages":[],"buttons":[[4,{"after":{"place":{"page":1,"row":2,"column":2},"label":"milk"}}]]}}
829e80ae {"episode":6,"at":"2020-01-06T10:00:05Z","by":"screen","delta":{"pages":[],"buttons":[[1,{"before":{"place":{"page":1,"row":1,"column":1},"label":"yes"},"after":{"place":{"page":1,"row":2,"column":1},"label":"yes"}}]]}}
