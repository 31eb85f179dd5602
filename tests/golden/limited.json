{"values":[1],"position":{"grid":{"origin":"0","ticks_per_unit":"18446744073709551616"},"time":"1","tick":"18446744073709551616"},"echoes":{"delays":[],"max_depth":5,"now":"18446744073709551616","sources":[]},"past":{"start":"18446744073709551616","end":"18446744073709551616","pieces":[]},"tolerance":{"relative":0.000001,"absolute":1e-9},"max_length":"1844674407370955161","next_length":"9223372036854775808"}