// Packs function signatures into linker symbols, and unpacks them for crash listings.
