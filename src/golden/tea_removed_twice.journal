0d84e540 {"at":"2020-01-01T10:00:00Z","board":{"pages":[[1,{"name":"Home","rows":2,"columns":3}]],"buttons":[]},"fresh":{"page":2,"button":1},"next_episode":1}
cf3d65ca {"episode":1,"at":"2020-01-01T10:00:10Z","by":"helper","delta":{"pages":[],"buttons":[[1,{"after":{"place":{"page":1,"row":1,"column":1},"label":"yes"}}]]}}
f139c2ab {"episode":1,"at":"2020-01-01T10:00:20Z","by":"helper","delta":{"pages":[],"buttons":[[2,{"after":{"place":{"page":1,"row":1,"column":2},"label":"tea"}}]]}}
ed91ed69 {"episode":1,"at":"2020-01-01T10:00:30Z","by":"helper","delta":{"pages":[],"buttons":[[2,{"before":{"place":{"page":1,"row":1,"column":2},"label":"tea"},"after":{"place":{"page":1,"row":1,"column":2},"label":"tea","recording":"cba06b5736faf67e54b07b561eae94395e774c517a7d910a54369e1263ccfbd4"}}]]}}
12940b24 {"episode":2,"at":"2020-01-11T10:00:00Z","by":"screen","delta":{"pages":[],"buttons":[[2,{"before":{"place":{"page":1,"row":1,"column":2},"label":"tea","recording":"cba06b5736faf67e54b07b561eae94395e774c517a7d910a54369e1263ccfbd4"}}]]}}
078f20e2 {"episode":3,"at":"2020-01-12T10:00:00Z","by":{"undo":{"episode":2}},"delta":{"pages":[],"buttons":[[2,{"after":{"place":{"page":1,"row":1,"column":2},"label":"tea","recording":"cba06b5736faf67e54b07b561eae94395e774c517a7d910a54369e1263ccfbd4"}}]]}}
bf1c42c4 {"episode":4,"at":"2020-01-13T10:00:00Z","by":"helper","delta":{"pages":[],"buttons":[[2,{"before":{"place":{"page":1,"row":1,"column":2},"label":"tea","recording":"cba06b5736faf67e54b07b561eae94395e774c517a7d910a54369e1263ccfbd4"},"after":{"place":{"page":1,"row":1,"column":2},"label":"tea","recording":"11507a0e2f5e69d5dfa40a62a1bd7b6ee57e6bcd85c67c9b8431b36fff21c437"}}]]}}
6bcdc227 {"episode":4,"at":"2020-01-13T10:00:10Z","by":"helper","delta":{"pages":[],"buttons":[[2,{"before":{"place":{"page":1,"row":1,"column":2},"label":"tea","recording":"11507a0e2f5e69d5dfa40a62a1bd7b6ee57e6bcd85c67c9b8431b36fff21c437"},"after":{"place":{"page":1,"row":1,"column":2},"label":"chai","recording":"11507a0e2f5e69d5dfa40a62a1bd7b6ee57e6bcd85c67c9b8431b36fff21c437"}}]]}}
68faea30 {"episode":5,"at":"2020-01-20T10:00:00Z","by":"screen","delta":{"pages":[],"buttons":[[2,{"before":{"place":{"page":1,"row":1,"column":2},"label":"chai","recording":"11507a0e2f5e69d5dfa40a62a1bd7b6ee57e6bcd85c67c9b8431b36fff21c437"}}]]}}
