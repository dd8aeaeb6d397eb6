error code
14
RIP: 0xffffffff8010082c RSP: 0xffffc90000013f58
0xffffffff80100040
0xffffffff80100900
0xffffffff80100901
