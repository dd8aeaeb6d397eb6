# Reviews
The owner has since decided every gap below. The first review's 5, the symbol file in its 3, and the second's 1, 2, 3 and 5 are mended, and the rest are accepted.

## 2027-01-08, at fa61580
No bug found. The gaps below are for the owner to decide.

### What I tried
All of it was on a release build, through a C caller or `ksym`, against models written for this review.
- 200,000 random signatures: the exact symbol, the round trip at the limit and one under it, other spacing, every cut of the symbol, and the folded line at every width.
- A million damaged symbols, and 200,000 filtered texts with colour codes, suffixes, zero bytes and bytes that aren't UTF-8, each at its limit and one under it.
- 1,400 symbol files with overlaps, ties and functions at the top of memory, each with a log of 200 awkward lines.
- Thirteen shapes of signature, up to a million deep or wide, at four widths. No call took a second. Symbols that double their text, and one whose signature has exactly 4,294,967,295 bytes, which decodes in 14 s and is refused with one byte more.
- The C library's 4,745 function names through `ksym decode`, and a disassembly and a binary through the filter.
- Each of `encode`, `filter` and `trace` piped into itself, files that are cut short or reached through a link, a full disk, empty input, and eight threads at once.

### For the owner to decide
Those that could hurt most come first.
1. **Some function names still stop `ksym encode` and `ksym decode`.** `_KiTrap0E`, `_K8_init` and `_Kernel_BASE` give status 1, while `_KiTrap0D` and `_Kernel_start` go through. The ticket lets every plain name through, and none of these is a signature's symbol. The message, such as "not a function's signature, at byte 9", doesn't say that the name is reserved. This is NOTES.md's open question.
2. **Data is named as a function if `nm` marks it `T` or `W`.** NOTES.md says that symbols that aren't code are ignored, but the symbol file can't show the difference. With `__attribute__((weak)) __thread int cpu_id[8];`, `nm -S` gives `0000000000000000 0000000000000020 W cpu_id`. Then `CR2: 0x0000000000000000` gains `cpu_id +0x0`, and the error code `14` becomes `0000000000000014  cpu_id +0x14`. A constant is named too, if the linker script puts `.rodata` inside `.text`.
3. **A file that's cut short can give a wrong name, with status 0.** A list that ends in `kmai`, cut from `kmain()`, is encoded as the plain name `kmai`. A symbol file that ends in `1080 20 T memc` gives `memc +0x4`. A last line with no ending is the only sign, and it isn't reported.
4. **A changed byte can give another name, with no warning.** `_K5kmaimFE` decodes to `kmaim()`, and `_J5kmainFE` is a plain name. NOTES.md says so.
5. **The crash listing calls some good plain names damaged.** It shows `_KERNEL_END (damaged symbol, at byte 2)` and `_Kernel_start (reference to a part that isn't complete, at byte 2)`, though both now encode and decode. The ticket asked that the listing stay as it is.
6. **Any word after a dot is taken for a clone suffix.** `ksym decode` shows `boot.o` as `boot [clone .o]`, and the filter shows `_K5kmainFE._K1gFE` as `kmain() [clone ._K1gFE]`. README.md gives the rule.
7. **A number that's no address can get a function's name.** With a function at `0x1000`, the line `1004` becomes `0000000000001004  start +0x4`. README.md says so.

## 2027-01-08, second review, at 58bfce4
No bug found. The seven gaps above still stand, and those below are new.

### What I tried
All of it was on a release build, in places where the first review didn't look.
- The ticket's "Must hold", against a build from before the ticket (0331675). 50,000 random signatures keep their symbols, however they're spaced. The listing and the filter give the same bytes at eleven widths, for 50,000 packed, plain and damaged names.
- 39,072 of those symbols through `as`, both `ld` and `ld.gold`, `nm -S` and `ksym trace`. Each came back as its signature.
- A small kernel from gcc, in 64 and 32 bits, with a linker script, aliases, merged functions and cold pieces. Its symbol file came from `llvm-nm`, and from `nm -S` with nine other options. Output from gdb and from a build with `-flto` went through the filter.
- The calls from C99, C11, C++, a static program and a shared object, and under valgrind. Input was NULL and empty, or read-only and next to an unmapped page, and was made unreadable before the answer was read. Nesting 200,000 deep ran on a 16 KB stack.
- Each byte but LF around a plain name and around a signature, where the same four count as spaces. Live logs that stop within a line, and logs whose lines end in CR or in LF CR.
- Time and memory for 500,000 names that differ only in the middle, ten million `*`, five million unfinished colour codes, and a million functions each inside the one before. None took four seconds. The most memory was 1.3 GB, to encode the `*`.

### For the owner to decide
Those that could hurt most come first.
1. **A kernel's last words can be lost in a live log.** If it prints `PANIC at 0xffffffff8010082c` with no LF and then hangs, `ksym trace` and `ksym filter` show none of that line while the pipe stays open, and Ctrl-C discards it. Both work a line at a time, as NOTES.md says, but `cat` would have shown it.
2. **Of several functions at one address, only one is named, with no sign of the others.** `gcc -O2` merged `get_disk_flags` and `get_nic_flags`, whose bodies were the same, so a crash in the network code gives `get_disk_flags +0x4`. With weak aliases of `default_handler`, every unhandled interrupt gives `adc_irq`. README.md says that the first in the file is shown, and `nm` sorts by name.
3. **A line of the symbol file that can't be read is dropped with no warning.** With `1000 20 T start` and `1020 2? T kmain`, `0x1024` gives `??` and status 0. So does the first function of a file that begins with a byte order mark, and one with tabs around its type.
4. **Boot code can get no name even though it has a size.** In `.section .boot,"a"`, with no `x`, `nm` marks `_start` as `R`, so its addresses give `??`. README.md's advice on assembly mentions only `.size`.
5. **A listing can cut off a plain name's clone suffix.** At width 20, `handle_page_fault.cold` is shown as `handle_page_fault... +0x4`, which looks like an offset into the main function. A signature's suffix is always shown. The ticket asked that the listing stay as it is.
6. **Two more kinds of C name stop `ksym encode` and `ksym decode`.** gcc accepts `sys$open` and `größe`, and the listing shows them, but both commands give status 1. README.md's names are ASCII letters, digits and `_`. NOTES.md's open question doesn't list these.
7. **Two wrong kinds of symbol file are accepted.** In an object file built with `-ffunction-sections`, every function starts at 0, so `0x4` is given to the smallest that's long enough. With `nm -S -l`, every packed symbol is called damaged, because of the source line after it. README.md asks for `nm -S kernel.elf`.
8. **A listing slows down with the length of its symbols.** A million addresses in one function took 2 s with a symbol of 17 bytes, 6 s with 107 and 31 s with 1,097. README.md's timing is for short symbols and 250,000 named addresses.
