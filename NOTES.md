# Notes

## Open questions
- **How does the tool hand over a signature?** SPEC.md names no source language. The library takes text, in a small notation of its own, which README.md gives. Names are ASCII letters, digits and `_`, so a kernel with other names would need an escape in the scheme.
- **Is spacing part of "the exact signature"?** We say no: `f(a,b)` and `f(a, b)` are one signature, with one symbol, and it decodes with the standard spacing.
- **What happens at "the caller's limit"?** There are two calls. Decoding is exact, so it refuses a signature that is longer than its limit. Printing folds to its width, however long the signature is.

## Rules that must always hold
1. Decoding a symbol gives back the signature that I encoded.
2. Two different signatures never get the same symbol.
3. My linker accepts every symbol, since it's a plain identifier.
4. A back reference points only to a part that is already complete. A symbol with any other is refused.
5. I never get more text than my limit or width, and a damaged or hostile symbol can't crash or hang my tool.
6. If anything is left out of a printed signature, I can see where.
7. The deepest details are folded first, and nothing is folded if it all fits.
