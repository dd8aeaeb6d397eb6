# Compact symbol names
This project makes the addresses in a kernel's crash log readable. You give each function a signature, such as `mm::alloc(usize) -> *mut u8`, and it packs that into a symbol that any linker accepts. After a crash, it finds the function at each address, and prints its signature in the width that you choose.

It has two parts. A library, which is written in Stet and called from C, packs, unpacks and folds the signatures. `ksym` is a command in C that uses the library, and reads the symbol files and the logs. The library's main rules are [proved](#whats-proved), and `ksym` is [only tested](#whats-only-tested).

## Building it
You need Stet and a C compiler. Run these in the project's folder, to build the library and then `out/ksym`:
```sh
stet release symbols.stet --lib c -o out
cc -O2 -iquote out hosts/c/*.c out/libsymbols.a -pthread -o out/ksym
```

## From signatures to a readable crash
First, encode your functions' signatures. Each line gives one symbol.
```console
$ cat demo/signatures.txt
mm::unmap(*mut PageTable, usize)
fs::Cache<Map<InodeId, List<Page>>>::evict(usize) -> Result<Page, Errno>
kmain()
$ out/ksym encode < demo/signatures.txt
_K2mm5unmapN9PageTableMP5usizeLCE
_K2fs5CacheN3Map7InodeId4List4PageGLGG5evictN5usizeC6Result5Errno_gLGTE
_K5kmainFE
```
Next, give each function its symbol, which `__asm__` does in C. Link the kernel, and save what `nm -S` prints for it as the *symbol file*. The flags here just put this tiny kernel's functions at known addresses, on Linux, so link your own as you always do.
```console
$ cat demo/kernel.c
void unmap(long *table, long page) __asm__("_K2mm5unmapN9PageTableMP5usizeLCE");
void evict(long page) __asm__("_K2fs5CacheN3Map7InodeId4List4PageGLGG5evictN5usizeC6Result5Errno_gLGTE");
void kmain(void) __asm__("_K5kmainFE");

void unmap(long *table, long page) { *table = page; }
void evict(long page) { unmap(0, page); }
void kmain(void) { evict(1); }
$ cc -nostdlib -static -falign-functions=256 -Wl,-Ttext=0x100000,-e,_K5kmainFE demo/kernel.c -o out/kernel.elf
$ nm -S out/kernel.elf > out/kernel.sym
```
When the kernel crashes, pass its log to `ksym trace`, with the symbol file and a width for each signature.
```console
$ cat demo/panic.log
PANIC: page fault, RIP=0x100014
called from
0x10011d
0x10020e
$ out/ksym trace out/kernel.sym 60 < demo/panic.log
PANIC: page fault, RIP=0x100014
  0000000000100014  mm::unmap(*mut PageTable, usize) +0x14
called from
000000000010011d  fs::Cache<Map<InodeId, ...>>::evict(usize) -> Result<...> +0x1d
000000000010020e  kmain() +0xe
```
Each address now has its function, and its offset in that function. One signature was wider than 60 columns, so its deepest details are folded into `...`. To read a symbol in full, decode it, with the most bytes that it may expand to:
```console
$ echo _K2fs5CacheN3Map7InodeId4List4PageGLGG5evictN5usizeC6Result5Errno_gLGTE | out/ksym decode 100
fs::Cache<Map<InodeId, List<Page>>>::evict(usize) -> Result<Page, Errno>
```

## Reading a crash log
`ksym trace SYMBOL_FILE WIDTH` copies a log, and names the addresses in it. A hexadecimal number is *full* if it begins with `0x` or `0X`, or has eight digits or more. Only a number that fits in 64 bits can be an address.
- A line that is just a full number is looked up, and replaced by the answer. Spaces and tabs around the number don't matter.
- A line that is just a shorter number, such as `14` or `dead`, is looked up only if a function holds it or ends at it, and otherwise passes through unchanged.
- Any other line passes through unchanged. After it comes a line for each of its words that is a full number and that a function holds or ends at, from left to right, repeats included. A word is the same as in [Filtering any text](#filtering-any-text), so it may directly follow a colour code. An added line is two spaces and then what the address would give alone. Other words add nothing, so a register dump gains no `??`.

A function *holds* the addresses of its bytes, and *ends at* its start plus its size, with no wrapping around. If its last instruction is a call, as of `panic()`, the return address is the one that it ends at. A log doesn't say which addresses are return addresses, so `ksym trace` shows both readings:

| The address | Is shown as |
|-|-|
| A function holds it | `NAME +0xOFFSET` |
| A function ends at it | `NAME +0xSIZE [end]` |
| Both | `NAME +0xOFFSET, or NAME +0xSIZE [end]` |
| Neither | `??` |

Where several functions hold it, or several end at it, the smallest is chosen, and then the first in the file.

An optimizer adds a *clone suffix*, such as `.cold` or `.isra.0`, to the symbol when it splits or copies a function. `ksym` shows that after the signature, as in `kmain() [clone .cold]`.

Aliases, and functions that an optimizer has merged, have the same start and size. So `NAME` is the names of all functions with the chosen one's start and size, in the file's order, as in `get_disk_flags = nic::flags()`. A repeated name counts once. Three are shown at most, and then ` [and N more]` if any are left. Each name gets the whole width, and its own note on a clone or on damage.

```console
$ cat demo/fault.log
error code
14
RIP: 0xffffffff8010082c RSP: 0xffffc90000013f58
0xffffffff80100040
0xffffffff80100900
0xffffffff80100901
$ out/ksym trace demo/kernel.sym 60 < demo/fault.log
error code
14
RIP: 0xffffffff8010082c RSP: 0xffffc90000013f58
  ffffffff8010082c  mm::unmap(*mut PageTable, usize) +0x4c
ffffffff80100040  kmain(&BootInfo) +0x0, or isr_common +0x40 [end]
ffffffff80100900  mm::unmap(*mut PageTable, usize) +0x120 [end]
ffffffff80100901  ??
```
These rules can still take a plain number for an address. A full number alone on a line is always looked up, even if it's a decimal count. A shorter one alone, or a full one inside a line, gets a name if it happens to fall in a function or at its end:
```console
$ cat demo/low.sym
1000 20 T start
$ printf '12345678\n1004\nflags 0x1010\n' | out/ksym trace demo/low.sym 60
0000000012345678  ??
0000000000001004  start +0x4
flags 0x1010
  0000000000001010  start +0x10
```

## The symbol file
The symbol file must come from the linked kernel, and its types alone say what is code: `T`, `t`, `W` and `w`. So weak data can get a name, as can a constant that the linker script puts in `.text`, and code outside an executable section gets none.

Use `nm -S` without `-l`, whose source lines would make every packed symbol look damaged. An object file is accepted, but may give wrong names, since its functions can all start at 0.

A line is *sound* if it has a line ending and no tab, and is either blank or has these, parted by spaces: at most two hexadecimal numbers that fit in 64 bits, a type that is one ASCII letter or `?`, and a name, which is the rest of the line. Spaces may come first. If any line isn't sound, `ksym trace` writes one warning to standard error before it reads the log, with the file's name and the number of the first such line. It still uses what it can read, and the status doesn't change. A file that's cut between two lines gives no warning.

Assembly with no size gets no name, since a wild address would otherwise get one too. Give it a size with `.size`, after its last instruction:
```asm
    .text
    .globl isr_common
    .type isr_common, @function
isr_common:
    nop
    nop
    .size isr_common, . - isr_common
```

## Following a live log
`ksym trace` and `ksym filter` handle each line as it comes. An unfinished line waits for its ending, the end of input, SIGINT or SIGTERM. So if your kernel hangs in the middle of a line, press Ctrl-C. A command that's waiting for input handles that line as it would at the end of its input, and then the signal ends it. A busy command stops promptly, and a second signal stops one that's stuck on that last line.

Ctrl-C also ends the commands after `ksym` in a pipeline, so use `tee -i` to save its output.

## Signatures
A signature is a `function` in this grammar:
```text
function = path "(" [types] ")" ["->" type]
path     = [(path | path "(" [types] ")") "::"] name ["<" types ">"]
type     = path | function | prefix type | "[" type "]" | "[" type ";" type "]"
prefix   = "*" | "&" | "const" | "mut" | "volatile"
types    = type {"," type}
```
A name is ASCII letters, digits and `_`, so `16` is one too, but `const`, `mut` and `volatile` aren't. A function can be a scope, as in `run(CpuId)::helper()`, and a type, as in `*fn(&Frame) -> bool`. Spaces between tokens don't matter, and a signature always decodes with the spacing shown here.

There are no tuples, negative numbers or variadic parameters, and a type of two words, such as `unsigned long`, needs a name of one.

## Folding
To *fit* a signature to a width, the library folds some of its details into the mark `...`, unless it fits already. A list of generic arguments, a list of parameters and a result are each one level deeper than what they belong to. The deepest level is folded first, an item at a time from the right. If that isn't enough, all that follows the function's name goes, then its scopes from the outside in, and last the end of the name. Whatever is no longer than `...` is never folded by itself, be it a detail, a scope such as `mm`, or the `()` after the name.
```console
$ out/ksym trace demo/kernel.sym 60 < demo/crash.log
PANIC: page fault
ffffffff80100012  isr_common +0x12
ffffffff8010082c  mm::unmap(*mut PageTable, usize) +0x4c
ffffffff80100518  fs::Cache<Map<...>>::evict(&mut fs::Cache<...>, ...) -> ... +0xd8
ffffffff801002a4  sched::run(CpuId)::pick_next(&mut sched::Queue<...>) -> ... +0xa4
ffffffff801000f1  kmain(&BootInfo) +0xb1
```

## Plain names
A *plain name* is one name by itself, with no scope, generic arguments or parameters. It's its own symbol, so a C or assembly function can stay in the same list as your signatures, whose symbols are *packed*.
```console
$ cat demo/functions.txt
_start
swap(Vec<T>, Vec<T>)
memcpy
$ out/ksym encode < demo/functions.txt
_start
_K4swap3Vec1TG_dLCE
memcpy
$ printf '_start\n_K4swap3Vec1TG_dLCE\nmemcpy.part.0\n' | out/ksym decode 100
_start
swap(Vec<T>, Vec<T>)
memcpy [clone .part.0]
```
Encoding drops any spaces around it. Decoding gives it back if it's within the limit, and fitting cuts its end if it's too wide, as in `isr_co...`. The filter leaves it alone, and a crash listing shows it as it shows a signature: fitted to the width, and then any clone suffix, as in `handle_page_f... [clone .cold]`. It never gets a note on damage.

These aren't plain names, and encoding refuses them:
- `const`, `mut` and `volatile`.
- A name that begins with a digit, since it's no identifier.
- A name that would be read as a packed symbol, whole or damaged. That's one that begins with `_K` and a digit, or that begins with `_K` and a small letter and ends in `E`. Otherwise `_K5kmainFE` would share its symbol with `kmain()`. Others, such as `_KERNEL_END` and `_Kernel_start`, are plain names.

## Filtering any text
`ksym filter WIDTH` copies its input, such as linker errors, disassembly or a backtrace, with signatures in place of the symbols. With `--keep`, each symbol follows its signature, to paste into a debugger.
```console
$ cat demo/link.log
kernel.o: in function `_K5kmainFE.cold':
kernel.c:(.text._K5kmainFE+0x10): undefined reference to `_K4swap3Vec1TG_dLCE'
kernel.c:(.text._K5kmainFE+0x24): undefined reference to `_KERNEL_END'
$ out/ksym filter 60 < demo/link.log
kernel.o: in function `kmain() [clone .cold]':
kernel.c:(.text.kmain()+0x10): undefined reference to `swap(Vec<T>, Vec<T>)'
kernel.c:(.text.kmain()+0x24): undefined reference to `_KERNEL_END'
$ echo 'at _K5kmainFE.cold, _K4swap3Vec1TG_dLCE' | out/ksym filter --keep 18
at kmain() [clone .cold] {_K5kmainFE.cold}, swap(Vec<T>, ...) {_K4swap3Vec1TG_dLCE}
```
To the filter, a symbol means a packed one. Symbols are found from left to right, and what was put in isn't searched again.
- A *colour code* is the escape byte, `[`, any number of digits and `;`, and one ASCII letter. Compilers put these directly before names.
- A *word* is a longest run of ASCII letters, digits and `_`, none of which belongs to a colour code.
- A word is replaced if all of it is a symbol that decodes, however long its signature is. Any other word stays, with no note, even a damaged symbol.
- If a dot and a word directly follow such a symbol, once or more, all of those are its clone suffix, even if one is itself a symbol. Any other dot is ordinary text.

In place of a symbol and its suffix comes the signature, just as fitting gives it. Each gets the whole width, which is for the signature alone. Then comes ` [clone SUFFIX]` if there's a suffix, and then ` {SYMBOL}`, with the suffix, if symbols are kept. Every other byte stays as it is, so the text needn't be UTF-8, CRLF stays, and a last line with no ending gets none.

These rules can still take other text for a symbol, if it happens to decode, or a file's `.o` for a clone suffix:
```console
$ echo 'mode _K2HzFE in _K5kmainFE.o' | out/ksym filter 60
mode Hz() in kmain() [clone .o]
```

The library's call refuses a width under 3 as `too_narrow`, whatever the text. Otherwise it gives `too_long` just when its whole answer would have more bytes than the limit, and stops there without building the rest. The command gives each line the largest limit, 4,294,967,295 bytes, and writes it as soon as it has read it. Bad usage gives status 2, and a failed write or a line that's too long stops it with status 1.

## Calling it from C
Include out/symbols.h, and link out/libsymbols.a as the command for `ksym` does.

| Call | Gives |
|-|-|
| `symbols_encode(signature)` | The symbol of a signature or a plain name |
| `symbols_decode(symbol, limit)` | The whole signature or plain name, or `too_long` if that has more than `limit` bytes |
| `symbols_fit(symbol, width)` | The signature or plain name in at most `width` columns, with `...` for what's folded |
| `symbols_fit_packed(symbol, width)` | The same for a packed symbol, and for any other name the reason that it isn't one |
| `symbols_filter(text, width, limit, keep_symbols)` | The text with signatures in place of its symbols, or `too_long` if that has more than `limit` bytes |
| `symbols_explain(&problem)` | A message for a refusal |

Decoding and fitting take just the symbol, so cut any clone suffix off first, or use the filter.

```c
#include <stdio.h>
#include <string.h>
#include "symbols.h"

int main(void) {
  const char *name = "_K4swap3Vec1TG_dLCE";
  symbols_Bytes symbol = {.data = (const uint8_t *)name, .size = strlen(name)};
  symbols_TextOrProblem line = symbols_fit(symbol, 18);
  if (line.kind != symbols_TextOrProblem_ok) return 1;

  printf("%.*s\n", (int)line.ok.size, line.ok.data);  // swap(Vec<T>, ...)
  symbols_drop_Text(&line.ok);
}
```
Text has no zero byte after it, and is yours to free with `symbols_drop_Text`. The filter gives bytes instead, in a `symbols_U8ListOrProblem`, and those are freed with `symbols_drop_U8List`. The library keeps no state. It aborts if memory runs out, unless the call is inside `symbols_TRY`, so choose a limit that you can afford. Text that was made inside `symbols_TRY` has to be freed inside one too, with the same heap, and is lost if a later call on that heap runs out.

## The scheme
Repeated parts of a signature are written once, and then referred back to. A packed symbol is `_K`, then the signature's distinct parts, and then `E`. A part comes after the parts that it's built from, and parts are numbered in that order, in base 26: `a`, `b`, … `z`, `ba`, `bb`.

A name is its size and then its bytes, as in `5alloc`, with `_` between them if the name begins with a digit or `_`. Any other part is a capital letter:

| Letter | Part | Letter | Part |
|-|-|-|-|
| `P` | `*x` | `N` | `x::y` |
| `R` | `&x` | `G` | `x<y>` |
| `K` | `const x` | `C` | `x(y)` |
| `M` | `mut x` | `T` | `x -> y` |
| `V` | `volatile x` | `A` | `[x; y]` |
| `S` | `[x]` | `L` | `x, y` |
| `F` | `x()` | | |

An operand takes no bytes if it's the newest part that hasn't been taken that way yet, and `y` is taken before `x`. Otherwise it's a back reference, which is a part's number just before the letter. Where there are two operands, a reference for `y` comes first, and one for `x` begins with `_`.

So `swap(Vec<T>, Vec<T>)` is `_K4swap3Vec1TG_dLCE`. Its parts are `swap`, `Vec`, `T`, `Vec<T>`, the list and the call, and `_d` refers back to `Vec<T>`.

## Known limits
- A symbol has no checksum. A changed byte, above all in a name, often gives another valid symbol, and one among the first three may give a plain name.
- A list that's cut short inside a name may still be encoded, since `kmai` is a plain name.
- A C name with other bytes than a plain name's, such as `sys$open` or `größe`, stops `ksym encode` and `ksym decode`, though a listing shows it. So does a name that looks packed, such as `_K8_init`, and the message doesn't say that it's reserved.
- Any word after a dot is taken for a clone suffix, so `ksym decode` shows `boot.o` as `boot [clone .o]`.
- A listing slows down with the length of its symbols, since it unpacks them again for each address.

## What's proved
These hold for every input, as long as there's enough memory. They're about the library's calls, so they don't cover `ksym`, or the C that's generated around those calls.

Encoding and decoding:
- `encode` accepts every signature in the grammar above, and every plain name. It refuses all else, including the names that "Plain names" rules out, such as `_K8_init`.
- Decoding gives only signatures and plain names, even from a damaged symbol.
- A signature's symbol decodes to the same names and signs in standard spacing. It gives `too_long` instead exactly when that text is longer than the limit.
- A plain name is its own symbol, without the spaces around it. It decodes to itself, or gives `too_long` exactly when it's longer than the limit.
- Two signatures or plain names get the same symbol only if they differ in nothing but spacing. A space inside a name or a sign, as in `unsigned long` or `: :`, is more than spacing.
- Every symbol is letters, digits and `_`, and doesn't begin with a digit. A signature's symbol begins with `_K`, and `encode` never writes the same part twice in it.
- A packed symbol is only accepted if each of its references points to a part that's already complete.
- Decoding never gives more bytes than the limit.

Fitting:
- Any symbol that decodes can be fitted to any width from 3 up, and the line is never wider than that. A width under 3 is refused.
- The line is the whole signature if that fits. Otherwise it's the signature with one or more stretches each replaced by `...`, and nothing else is dropped, added or moved. Each mark stands for more than three bytes, and no signature has a dot of its own.
- If there's room for the signature with its details folded from some level down, the line is at least as long as that.
- The line is exactly the one that src/rules/fitted.stet defines, and that covers the choice of what to fold. The definition shows the most levels that fit and then items of the next one from the left, or else shortens the scopes and the name. It's long, and follows the same plan as the code, so the two could share a mistake. That it says what "Folding" says is only tested.
- A plain name is shown whole if it fits. Otherwise the line is as many of its first bytes as leave room for `...`, and then that mark.
- `fit_packed` accepts only packed symbols, and gives the same line for them as `fit`.

Filtering:
- The answer is exactly what the rules in "Filtering any text" give. So the filter changes nothing but packed symbols and their suffixes, and replaces every one that's a whole word outside a suffix.
- Each signature is shown just as fitting shows it, whatever the limit is.
- The filter never gives more bytes than its limit. It refuses a width under 3, an answer that's longer than the limit, and nothing else.
- A text with no `_K` in it comes out unchanged, and so does a plain name by itself.
- A text can be split at a space or a line's ending and filtered in pieces, with the same result.

Encoding, decoding, fitting and filtering always end, and never panic.

The claims are in symbols.stet, proved.stet and src/parts.stet. They compare the code with the separate statements of the rules in src/rules/. The one for the filter shares the code that reads a symbol, which has claims of its own.

## What's only tested
These are checked on chosen or generated inputs, and aren't proved:
- That a symbol is spelled as "The scheme" says. The proofs would hold for other letters too, so known symbols pin these.
- That spaces between tokens never change the symbol.
- That the folded line, and so src/rules/fitted.stet, is as "Folding" says: the deepest details go first, from the right, and no more than the width calls for. The line is compared with a slow model, on generated signatures with names of up to 120 bytes, and down to 40 levels.
- That a packed symbol that's cut short is refused, if more than `_K` is left.
- Which problem a refusal reports, and at which byte, apart from `too_long` and `too_narrow` as above.
- That it's quick on hostile input: nesting 200,000 deep, and a symbol that doubles its text 100,000 times.
- All of `ksym`, including symbols and return addresses from a real compiler and linker, with and without optimization. Its listing, its warning and its filtering are compared with slow models, on generated logs, symbol files and texts.
- That a signal gives what the end of input would, on generated logs, and stops a busy command within a second. test/interrupts.sh checks those, and needs Linux.
- That `ksym trace` lists 250,000 lines of four numbers each, among 100,000 functions, in under 10 seconds, and 250,000 addresses in a function with 100,000 names. test/large_logs.sh times those, with symbols of under 50 bytes. Longer ones take longer.
- That the filter stops at its limit without building the rest, however large the width is. Signatures of 200 MB and more are refused within 16 MB of memory.
- That `ksym filter` takes under 10 seconds for a million lines of disassembly, for a line of a million symbols, and for 10,000 symbols that each double their text 40 times. test/large_logs.sh times those too.
- That the examples above run as shown, apart from the two commands under "Building it".
- That running out of memory ends as "Calling it from C" says, both outside `symbols_TRY` and at each allocation of a call inside it.

`stet prove` checks the proofs, and `stet test --scripts` runs all of the tests. test/hosts.sh runs the tests from C twice, once under the address, leak and undefined-behavior sanitizers. It needs cc with those, nm and Python 3.11 or later.

## Where things are
| Place | What it holds |
|-|-|
| symbols.stet | The calls that C can make, and their claims |
| proved.stet | The claims that take more than one call to state |
| src/ | The library's running code, with its tests beside it. parse.stet reads a signature into parts, and scheme.stet writes and reads its symbol. expand.stet, fold.stet, name_only.stet and filter.stet print it |
| src/rules/ | Statements of the rules, which the claims use and which never run: the grammar, and what an abridged, a fitted and a filtered text are |
| src/proofs/ | The terms and steps that only the proofs need |
| hosts/c/ | `ksym`, whose commands are in ksym.c. For `trace`, symbol_file.c reads the functions, table.c looks addresses up and listing.c prints the answers. live_log.c and stopping.c follow a log until a signal comes |
| hosts/c/tests/ | The tests of `ksym` and of calls from C, in a file for each subject. harness.py runs the programs for them |
| test/ | The scripts that build `ksym` and run those tests |
| demo/ | The files for the examples here |
| NOTES.md | The rules that must always hold, and the finer ones that this page leaves out |
