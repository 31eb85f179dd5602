{"values":[0],"position":{"grid":{"origin":"0","ticks_per_unit":"18446744073709551616"},"time":"1/300","tick":"61489146912365172"},"echoes":{"delays":["1660206966633859645440"],"max_depth":0,"now":"61489146912365172","sources":[]},"past":{"start":"-1660206966633859645440","end":"61489146912365172","pieces":[{"start":"-1660206966633859645440","end":"-737869762948382064640","curves":[{"first":0,"rise":0,"bends":[0,0,0]}]},{"start":"-737869762948382064640","end":"-719423018874672513024","curves":[{"first":100,"rise":0,"bends":[0,0,0]}]},{"start":"-719423018874672513024","end":"0","curves":[{"first":0,"rise":0,"bends":[0,0,0]}]},{"start":"0","end":"18446744073709552","curves":[{"first":0,"rise":0,"bends":[0,0,0]}]},{"start":"18446744073709552","end":"61489146912365172","curves":[{"first":0,"rise":0,"bends":[0,0,0]}]}]},"tolerance":{"relative":0.000001,"absolute":1e-9},"max_length":"5316911983139663491615228241121378304","next_length":"215212014193278080"}
