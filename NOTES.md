# Notes

## Open questions
None.

## Rules that must always hold
1. Decoding a symbol gives back the signature or plain name that I encoded, so two different ones never get the same symbol.
2. My linker accepts every symbol, since it's a plain identifier.
3. Every signature in README.md's grammar gets a packed symbol, every plain name that README.md doesn't rule out is its own symbol, and no other text gets one.
4. A back reference points only to a part that is already complete. A symbol with any other is refused.
5. Decoding, fitting and filtering never give me more bytes than my limit or width, and no symbol or text, however damaged or hostile, can crash or hang my tool.
6. If anything is left out of a printed signature, I can see where. All the rest is the signature's own text, in order, and no mark replaces text as short as itself.
7. The deepest details are folded first, and nothing is folded if it all fits.
8. The filter replaces every packed symbol that stands as a word of its own, unless it's within a suffix, and shows its signature just as fitting does. Every byte of my text but those symbols and their suffixes comes out unchanged, once, and in order.
9. An address that is looked up names a function only if the function holds it or ends at it. If some function holds it, one that does is named, and likewise if some function ends at it.
10. A listing never shows one of several names for the same start and size as if it were the only one.
11. Every line of my log that `ksym trace` doesn't look up as a whole comes out with its text unchanged, once, and in order.
12. Interrupting a command that waits for my log loses nothing that it has read.

## Other rules that a user would notice
Symbols:
- A symbol is refused if it has a padded number, a needless reference or a part that's never used. One that spells a repeated part out again, or has its parts in another order, is accepted, though `encode` never writes one.
- To `ksym decode` and in a symbol file, anything after a symbol but a clone suffix is damage. The suffix doesn't count toward `ksym decode`'s limit.

Input and output:
- Bad usage of any command gives status 2. `ksym encode` and `ksym decode` answer each line as soon as they've read it, and stop at the first bad one, with status 1.
- `ksym encode`, `ksym decode` and `ksym trace` end each line with a plain LF.
- Every command stops at the first write that fails, with status 1. A closed pipe is a failed write to `ksym filter`, but the other commands are ended by SIGPIPE.
- `ksym filter` writes none of a line whose answer is too long.

Signals:
- After SIGINT or SIGTERM, `ksym trace` and `ksym filter` give an unfinished line all the time that it takes if the input had paused for a tenth of a second, or then does. If input keeps coming, or there's a second signal, the command counts as busy and has a quarter of a second at most.
- If the command can't write that line, even to a closed pipe, it says so and is still ended by the signal. A signal that was ignored when it started stays ignored.

The symbol file and the listing:
- In a sound line of a symbol file, the ending is LF or CRLF, a number may begin with `0x`, and a name is more than spaces. A line of nothing but spaces is blank.
- A symbol file in which no code has a size is refused, after any warning about its lines.
- `ksym trace`'s width is for each signature alone, without the address, the offset, `[end]` or a note on a clone or on damage.
- A listing counts names as the same only if the symbol file spells them the same, so two that are cut to the same text are both shown.
- `ksym trace` prints a name that is neither plain nor packed as it is, and cuts it to the width together with any suffix. The width counts bytes, but a cut never splits a UTF-8 character. If the name begins with `_K`, it's taken for a damaged one and the reason follows.
