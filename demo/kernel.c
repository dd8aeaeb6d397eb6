void unmap(long *table, long page) __asm__("_K2mm5unmapN9PageTableMP5usizeLCE");
void evict(long page) __asm__("_K2fs5CacheN3Map7InodeId4List4PageGLGG5evictN5usizeC6Result5Errno_gLGTE");
void kmain(void) __asm__("_K5kmainFE");

void unmap(long *table, long page) { *table = page; }
void evict(long page) { unmap(0, page); }
void kmain(void) { evict(1); }
