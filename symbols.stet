// Packs function signatures into linker symbols, and unpacks them for crash listings.
//
// Input is taken as bytes, so text that isn't UTF-8 is refused like any other mistake.

import ./src/parse { parse }
import ./src/problem { Problem }
import ./src/scheme { write_symbol }

// Returns the linker symbol for a signature such as `mm::alloc(usize) -> *mut u8`.
export fn encode(signature: [u8]) -> Text fails Problem { write_symbol(parse(signature)) }
