e7981beb {"at":"2027-01-09T05:15:26.680863Z","board":{"pages":[[1,{"name":"Home","rows":2,"columns":2}]],"buttons":[]},"fresh":{"page":2,"button":1},"next_episode":1}
0f8d32d1 {"episode":1,"at":"2027-01-09T05:15:26.684790Z","by":"helper","delta":{"pages":[[2,{"after":{"name":"Drinks","rows":2,"columns":2}}]],"buttons":[[1,{"after":{"place":{"page":1,"row":1,"column":1},"label":"Drinks","opens":2}}]]}}
f1cc0964 {"episode":1,"at":"2027-01-09T05:15:26.687555Z","by":"helper","delta":{"pages":[],"buttons":[[2,{"after":{"place":{"page":2,"row":1,"column":1},"label":"té","picture":"cup"}}]]}}
1a9b566c {"episode":1,"at":"2027-01-09T05:15:26.691087Z","by":"helper","delta":{"pages":[],"buttons":[[2,{"before":{"place":{"page":2,"row":1,"column":1},"label":"té","picture":"cup"},"after":{"place":{"page":2,"row":1,"column":1},"label":"té","picture":"cup","recording":"2cf24dba5fb0a30e26e83b2ac5b9e29e1b161e5c1fa7425e73043362938b9824"}}]]}}
c4212358 {"episode":2,"at":"2027-01-09T05:15:26.694289Z","by":"screen","delta":{"pages":[],"buttons":[[2,{"before":{"place":{"page":2,"row":1,"column":1},"label":"té","picture":"cup","recording":"2cf24dba5fb0a30e26e83b2ac5b9e29e1b161e5c1fa7425e73043362938b9824"}}]]}}
15e164d7 {"episode":3,"at":"2027-01-09T05:15:26.713427Z","by":{"undo":{"episode":2,"step":1}},"delta":{"pages":[],"buttons":[[2,{"after":{"place":{"page":2,"row":1,"column":1},"label":"té","picture":"cup","recording":"2cf24dba5fb0a30e26e83b2ac5b9e29e1b161e5c1fa7425e73043362938b9824"}}]]}}
