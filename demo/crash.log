PANIC: page fault
0xffffffff80100012
0xffffffff8010082c
0xffffffff80100518
0xffffffff801002a4
0xffffffff801000f1
