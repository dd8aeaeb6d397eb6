"""A slow model of the listing, from README.md's words, and symbol files to try it on."""
import collections
import random
import re

KERNEL = """\
1000 20 T _K2mm3oomN5usizeCE
1020 10 T _K5sched4idleNFE
1040 8 t _K5kmainFE.cold
ffffffffffffff00 100 T top
"""

# The addresses at the bottom, in the middle and at the top of memory.
PLACES = [(middle + step) % 2**64 for middle in [0, 2**63] for step in range(-24, 24)]

Function = collections.namedtuple("Function", "start size name")


def symbol_file(functions):
    return "".join(f"{start:x} {size:x} T {name}\n" for start, size, name in functions)


def drawn_tables():
    """Yields functions in no order, which nest, overlap, touch, tie, share places and names, and run past the top of memory."""
    draw = random.Random(1)
    for _ in range(200):
        starts = [draw.choice(PLACES) for _ in range(draw.choice([1, 2, 3, 10, 40]))]
        sizes = [1, 2, 3, 4, 8, 13] * 8 + [2**63, 2**64 - 1]
        functions = [Function(start, draw.choice(sizes), f"f{i}") for i, start in enumerate(starts)]
        for start, size, name in draw.choices(functions, k=draw.randrange(4)):
            functions += [Function(start, size, draw.choice([name, "f0", *"abcde"])) for _ in range(draw.randrange(8))]
        yield draw.sample(functions, len(functions))


def names_at(functions, start, size):
    names = list(dict.fromkeys(f.name for f in functions if (f.start, f.size) == (start, size)))
    return " = ".join(names[:3]) + (f" [and {len(names) - 3} more]" if names[3:] else "")


def named(functions, address):
    """A slow model of the names for an address. Python's sums don't wrap, and min takes the first of a tie."""
    holding = [f for f in functions if f.start <= address < f.start + f.size]
    ending = [f for f in functions if f.start + f.size == address]
    chosen = [(min(found, key=lambda f: f.size), end) for found, end in [(holding, ""), (ending, " [end]")] if found]
    return ", or ".join(f"{names_at(functions, f.start, f.size)} +{address - f.start:#x}{end}" for f, end in chosen)


def looked_up(functions, address):
    return f"{address:016x}  {named(functions, address) or '??'}"


def number(word):
    """Returns the word's value, if it's a hexadecimal number of 64 bits."""
    if re.fullmatch("(0[xX])?[0-9a-fA-F]+", word) and int(word, 16) < 2**64:
        return int(word, 16)


def is_full(word):
    return word.startswith(("0x", "0X")) or len(word) >= 8


def model(functions, line):
    """Returns the lines that a line of the log should give."""
    word = line.strip(" \t")
    address = number(word)
    if address is not None and (is_full(word) or named(functions, address)):
        return [looked_up(functions, address)]
    words = re.findall("[0-9A-Za-z_]+", re.sub(r"\x1b\[[0-9;]*[A-Za-z]", " ", line))
    addresses = [number(word) for word in words if is_full(word)]
    return [line] + [f"  {looked_up(functions, at)}" for at in addresses if at is not None and named(functions, at)]
