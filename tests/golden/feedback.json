{"values":[-0.3749999999999998],"position":{"grid":{"origin":"0","ticks_per_unit":"18446744073709551616"},"time":"3/2","tick":"27670116110564327424"},"echoes":{"delays":["18446744073709551616"],"max_depth":5,"now":"27670116110564327424","sources":[{"tick":"18446744073709551616","depth":1}]},"past":{"start":"2877692075498690080","end":"27670116110564327424","pieces":[{"start":"2877692075498690080","end":"10662218074604120848","curves":[{"first":0.844,"rise":-0.4219999999999999,"bends":[-1.1102230246251565e-16,2.220446049250313e-16,0]}]},{"start":"10662218074604120848","end":"18446744073709551616","curves":[{"first":0.4220000000000001,"rise":-0.4219999999999999,"bends":[-1.1102230246251565e-16,2.220446049250313e-16,0]}]},{"start":"18446744073709551616","end":"27670116110564327424","curves":[{"first":2.220446049250313e-16,"rise":-0.375,"bends":[-0.125,0,2.220446049250313e-16]}]}]},"tolerance":{"relative":0.000001,"absolute":1e-9},"max_length":"5316911983139663491615228241121378304","next_length":"46116860184273879040"}