"""Symbols and signatures that are made to take too much time, memory or stack."""


def numeral(number):
    return (numeral(number // 26) if number >= 26 else "") + chr(ord("a") + number % 26)


def bomb(levels):
    """Returns the symbol of f(P<P<T, T>, P<T, T>>) for 2 levels. Each level doubles the text."""
    doubled = "".join(f"_{numeral(2 + 2 * i)}L" + ("_bG" if i else "G") for i in range(levels))
    return f"_K1f1P1T{doubled}CE"


def array_bomb(levels, name="T"):
    """Returns the symbol of f([[T; T]; [T; T]]) for 2 levels. Its parameter can only be shown whole or not at all."""
    return f"_K1f{len(name)}{name}" + "".join(f"_{numeral(1 + i)}A" for i in range(levels)) + "CE"


# These nest deeper than any stack could recurse, or are long in some other way.
COUNT = 200_000
HUGE = [
    "f(" + "Box<" * COUNT + "T" + ">" * COUNT + ")",
    "f(" + "*" * COUNT + "T)",
    "f(" + ", ".join(f"T{i}" for i in range(COUNT)) + ")",
    "a::" * COUNT + "f()",
    "f() -> " * COUNT + "T",
    "f" * COUNT + "()",
]
