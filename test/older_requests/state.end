
112671018 13246 29 2 5670
