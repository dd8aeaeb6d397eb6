mm::unmap(*mut PageTable, usize)
fs::Cache<Map<InodeId, List<Page>>>::evict(usize) -> Result<Page, Errno>
kmain()
