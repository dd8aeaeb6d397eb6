ffffffff80100000 0000000000000040 T isr_common
ffffffff80100040 00000000000001c0 T _K5kmain8BootInfoRCE
ffffffff80100200 0000000000000240 T _K5sched3runN5CpuIdC9pick_nextN5Queue_aN3Arc4TaskGGMRC6OptionlGTE
ffffffff80100440 00000000000003a0 T _K2fs5CacheN3Map7InodeId4List4PageGLGG5evictNkMR5usizeLC6Result5Errno_hLGTE
ffffffff801007e0 0000000000000120 T _K2mm5unmapN9PageTableMP5usizeLCE
