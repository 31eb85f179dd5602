{"values":[0.45833333333333365],"position":{"grid":{"origin":"0","ticks_per_unit":"27670116110564327424"},"time":"3/2","tick":"41505174165846491136","schedule":{"edits":{"entries":[],"next_rank":1},"switches":{"entries":[],"next_rank":0}}},"echoes":{"delays":["27670116110564327424"],"max_depth":5,"now":"41505174165846491136","sources":[{"tick":"27670116110564327424","depth":1},{"tick":"36893488147419103232","depth":1}]},"past":{"start":"13539910150102810856","end":"41505174165846491136","pieces":[{"start":"13539910150102810856","end":"27670116110564327424","curves":[{"first":1.5106666666666668,"rise":-0.5106666666666666,"bends":[-1.1102230246251565e-16,2.220446049250313e-16,0]}]},{"start":"27670116110564327424","end":"36893488147419103232","curves":[{"first":1.0000000000000002,"rise":-0.27777777777777773,"bends":[-0.05555555555555558,5.551115123125783e-17,0]}]},{"start":"36893488147419103232","end":"41505174165846491136","curves":[{"first":0.7222222222222225,"rise":-0.2638888888888889,"bends":[-0.01388888888888884,-5.551115123125783e-17,0]}]}],"jumps":[]},"tolerance":{"relative":0.000001,"absolute":1e-9},"max_length":"5316911983139663491615228241121378304","next_length":"70651029802307584000"}