# Compact symbol names
A library for C that packs function signatures into linker symbols, and unpacks them for crash listings.

## The scheme
A symbol is `_K`, then the signature's distinct parts, and then `E`. A part comes after the parts that it's built from, and parts are numbered in that order, in base 26: `a`, `b`, … `z`, `ba`, `bb`.

A name is its size and then its bytes, as in `5alloc`, with `_` between them if the name begins with a digit or `_`. Any other part is a capital letter:

| Letter | Part | Letter | Part |
|-|-|-|-|
| `P` | `*x` | `N` | `x::y` |
| `R` | `&x` | `G` | `x<y>` |
| `K` | `const x` | `C` | `x(y)` |
| `M` | `mut x` | `T` | `x -> y` |
| `V` | `volatile x` | `A` | `[x; y]` |
| `S` | `[x]` | `L` | `x, y` |
| `F` | `x()` | | |

An operand takes no bytes if it's the newest part that hasn't been taken that way yet, and `y` is taken before `x`. Otherwise it's a back reference, which is a part's number just before the letter. Where there are two operands, a reference for `y` comes first, and one for `x` begins with `_`.

So `swap(Vec<T>, Vec<T>)` is `_K4swap3Vec1TG_dLCE`. Its parts are `swap`, `Vec`, `T`, `Vec<T>`, the list and the call, and `_d` refers back to `Vec<T>`.
