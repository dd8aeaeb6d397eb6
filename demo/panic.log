PANIC: page fault, RIP=0x100014
called from
0x10011d
0x10020e
