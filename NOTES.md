# Notes

## Open questions
None.

## Rules that must always hold
1. Decoding a symbol gives back the signature or plain name that I encoded.
2. Two different signatures or plain names never get the same symbol.
3. My linker accepts every symbol, since it's a plain identifier.
4. A back reference points only to a part that is already complete. A symbol with any other is refused.
5. I never get more text than my limit or width, and a damaged or hostile symbol can't crash or hang my tool.
6. If anything is left out of a printed signature, I can see where. All the rest is the signature's own text, in order, and no mark replaces text as short as itself.
7. The deepest details are folded first, and nothing is folded if it all fits.
8. Every signature in README.md's grammar gets a packed symbol, every plain name that README.md doesn't rule out is its own symbol, and no other text gets one.
9. An address that is looked up names a function only if the function holds it or ends at it. If some function holds it, one that does is named, and likewise if some function ends at it.
10. Every line of my log that `ksym trace` doesn't look up as a whole comes out with its text unchanged, once, and in order.
11. Filtering changes nothing but packed symbols and their suffixes. Every other byte of my text comes out unchanged, once, and in order.
12. Every packed symbol that stands as a word of its own is replaced by the filter, unless it's within a suffix, and its signature is shown just as fitting shows it.
13. The filter never gives me more bytes than my limit, and no text can crash or hang it.
14. Every signature keeps the symbol that it had before there were plain names.
15. The filter gives just what it gave before there were plain names.
16. Interrupting a command that waits for my log loses nothing that it has read.
17. A listing never shows one of several names for the same start and size as if it were the only one.

## Other rules that a user would notice
- A signature is text in the library's own notation, and spacing isn't part of one: `f(a,b)` and `f(a, b)` have one symbol.
- Decoding refuses a signature that is longer than its limit. Fitting folds to its width, however long the signature is.
- Only functions and plain names have symbols. A name with a scope or generic arguments but no parameters, a tuple, a negative number and a variadic `...` are refused. Since no signature has a dot, `...` always means that something was folded.
- `const`, `mut` and `volatile` can't be names. A type of two words, such as `unsigned long`, needs a name of one.
- A width under 3 is refused, since the mark wouldn't fit.
- Every packed symbol ends in `E`, and one that's cut short is refused, unless only `_` or `_K` is left, which are plain names.
- A symbol has no checksum, so a changed byte, above all in a name, often gives another valid symbol. One among the first three may give a plain name.
- A symbol is refused if it has a padded number, a needless reference or a part that's never used. One that spells a repeated part out again, or has its parts in another order, is accepted, though `encode` never writes one.
- `ksym encode` and `ksym decode` stop at the first bad line, with status 1. Bad usage gives 2.
- `ksym` writes each line as soon as it has read it, so it can follow a live log. `ksym filter` leaves line endings alone, and the other commands end each line with a plain LF. Every command stops at the first write that fails, with status 1.
- A closed pipe is a failed write to `ksym filter`, so it says so and gives status 1. The other commands are ended by SIGPIPE.
- If `ksym trace` or `ksym filter` can't write an unfinished line after SIGINT or SIGTERM, even to a closed pipe, it says so and is still ended by that signal. A signal that was ignored when it started stays ignored.
- After a signal, an unfinished line gets all the time that it takes if the input had paused for a tenth of a second, or then does. If input keeps coming, or there's a second signal, the command counts as busy and has a quarter of a second at most.
- `ksym filter` stops with status 1 at a line whose answer would have more than 4,294,967,295 bytes, and writes none of that line.
- A clone's suffix is one or more words of letters, digits and `_`, each after a dot. To `ksym decode` and in a symbol file, anything else after a symbol is damage. The suffix doesn't count toward `ksym decode`'s limit, but does toward the filter's.
- A colour code is no part of a word, to the filter or to `ksym trace`. Its letter may be any, so `ESC[0x1004` is the code `ESC[0x` and then the short number `1004`.
- `ksym trace`'s width is for each signature alone, without the address, the offset, `[end]` or a note on a clone or on damage.
- A listing counts names as the same only if the symbol file spells them the same, so two that are cut to the same text are both shown.
- Symbols that have no size or aren't code are ignored, so assembly with no `.size` gets no name. A file with no others is refused, after any warning about its lines.
- In a sound line of a symbol file, the ending is LF or CRLF, a number may begin with `0x`, and a name is more than spaces. A line of nothing but spaces is blank.
- `ksym trace` prints a name that is neither plain nor packed as it is, and cuts it to the width together with any suffix. The width counts bytes, but a cut never splits a UTF-8 character. If the name begins with `_K`, it's taken for a damaged one and the reason follows.
