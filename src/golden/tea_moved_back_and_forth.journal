446d485f {"at":"2020-01-01T10:00:00Z","board":{"pages":[[1,{"name":"Home","rows":2,"columns":2}]],"buttons":[]},"fresh":{"page":2,"button":1},"next_episode":1}
8ea93fda {"episode":1,"at":"2020-01-01T10:00:05Z","by":"helper","delta":{"pages":[],"buttons":[[1,{"after":{"place":{"page":1,"row":1,"column":1},"label":"tea"}}]]}}
be8092d6 {"episode":1,"at":"2020-01-01T10:00:10Z","by":"helper","delta":{"pages":[],"buttons":[[1,{"before":{"place":{"page":1,"row":1,"column":1},"label":"tea"},"after":{"place":{"page":1,"row":1,"column":1},"label":"tea","recording":"eb5e8b4366ce907d6eb51652f0352a0c160b0f51f93f382bd047be4ad247a031"}}]]}}
3872934d {"episode":2,"at":"2020-01-02T10:00:05Z","by":"screen","delta":{"pages":[],"buttons":[[1,{"before":{"place":{"page":1,"row":1,"column":1},"label":"tea","recording":"eb5e8b4366ce907d6eb51652f0352a0c160b0f51f93f382bd047be4ad247a031"},"after":{"place":{"page":1,"row":2,"column":2},"label":"tea","recording":"eb5e8b4366ce907d6eb51652f0352a0c160b0f51f93f382bd047be4ad247a031"}}]]}}
d42f21ab {"episode":3,"at":"2020-01-03T10:00:05Z","by":"helper","delta":{"pages":[],"buttons":[[1,{"before":{"place":{"page":1,"row":2,"column":2},"label":"tea","recording":"eb5e8b4366ce907d6eb51652f0352a0c160b0f51f93f382bd047be4ad247a031"},"after":{"place":{"page":1,"row":1,"column":1},"label":"tea","recording":"eb5e8b4366ce907d6eb51652f0352a0c160b0f51f93f382bd047be4ad247a031"}}]]}}
91d918a8 {"episode":4,"at":"2020-01-04T10:00:05Z","by":"helper","delta":{"pages":[],"buttons":[[1,{"before":{"place":{"page":1,"row":1,"column":1},"label":"tea","recording":"eb5e8b4366ce907d6eb51652f0352a0c160b0f51f93f382bd047be4ad247a031"},"after":{"place":{"page":1,"row":2,"column":2},"label":"tea","recording":"eb5e8b4366ce907d6eb51652f0352a0c160b0f51f93f382bd047be4ad247a031"}}]]}}
