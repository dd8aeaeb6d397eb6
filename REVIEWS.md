# Reviews

## 2027-01-08, at fa61580
No bug found. The gaps below are for the owner to decide.

### What I tried
All of it was on a release build, through a C caller or `ksym`, against models written for this review.
- 200,000 random signatures: the exact symbol, the round trip at the limit and one under it, other spacing, every cut of the symbol, and the folded line at every width.
- A million damaged symbols, and 200,000 filtered texts with colour codes, suffixes, zero bytes and bytes that aren't UTF-8, each at its limit and one under it.
- 1,400 symbol files with overlaps, ties and functions at the top of memory, each with a log of 200 awkward lines.
- Thirteen shapes of signature, up to a million deep or wide, at four widths. No call took a second. Symbols that double their text, and one whose signature has exactly 4,294,967,295 bytes, which decodes in 14 s and is refused with one byte more.
- The C library's 4,745 function names through `ksym decode`, and a disassembly and a binary through the filter.
- Each of `encode`, `filter` and `trace` piped into itself, files that are cut short or reached through a link, a full disk, empty input, and eight threads at once.

### For the owner to decide
Those that could hurt most come first.
1. **Some function names still stop `ksym encode` and `ksym decode`.** `_KiTrap0E`, `_K8_init` and `_Kernel_BASE` give status 1, while `_KiTrap0D` and `_Kernel_start` go through. The ticket lets every plain name through, and none of these is a signature's symbol. The message, such as "not a function's signature, at byte 9", doesn't say that the name is reserved. This is NOTES.md's open question.
2. **Data is named as a function if `nm` marks it `T` or `W`.** NOTES.md says that symbols that aren't code are ignored, but the symbol file can't show the difference. With `__attribute__((weak)) __thread int cpu_id[8];`, `nm -S` gives `0000000000000000 0000000000000020 W cpu_id`. Then `CR2: 0x0000000000000000` gains `cpu_id +0x0`, and the error code `14` becomes `0000000000000014  cpu_id +0x14`. A constant is named too, if the linker script puts `.rodata` inside `.text`.
3. **A file that's cut short can give a wrong name, with status 0.** A list that ends in `kmai`, cut from `kmain()`, is encoded as the plain name `kmai`. A symbol file that ends in `1080 20 T memc` gives `memc +0x4`. A last line with no ending is the only sign, and it isn't reported.
4. **A changed byte can give another name, with no warning.** `_K5kmaimFE` decodes to `kmaim()`, and `_J5kmainFE` is a plain name. NOTES.md says so.
5. **The crash listing calls some good plain names damaged.** It shows `_KERNEL_END (damaged symbol, at byte 2)` and `_Kernel_start (reference to a part that isn't complete, at byte 2)`, though both now encode and decode. The ticket asked that the listing stay as it is.
6. **Any word after a dot is taken for a clone suffix.** `ksym decode` shows `boot.o` as `boot [clone .o]`, and the filter shows `_K5kmainFE._K1gFE` as `kmain() [clone ._K1gFE]`. README.md gives the rule.
7. **A number that's no address can get a function's name.** With a function at `0x1000`, the line `1004` becomes `0000000000001004  start +0x4`. README.md says so.
