# A web service with 256 MiB of memory, whose first request was for a product page.
0     read    0x0400000  0x180000          # the runtime's code
300   write   0xfff8000  0100000000000000  # the main thread's stack
450   read    0x2000000  0x240000          # the heap: settings and routes
900   release 0x0100000  0x200000          # start-up buffers that it has finished with
1200  write   0x2000040  01000000          # a request counter
1500  read    0x6000000  0x80000           # templates
2600  read    0x9130000  0x6000            # one product
3800  write   0x0100000  485454502f312e31  # the answer, in memory that was released
