# Compact symbol names
A library for C that packs function signatures into linker symbols, and unpacks them for crash listings.
