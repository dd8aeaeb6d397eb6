"""Runs the built ksym, whose path is in KSYM."""
import os
import subprocess
import unittest


def run(*args, text=""):
    done = subprocess.run(
        [os.environ["KSYM"], *map(str, args)],
        input=text, capture_output=True, encoding="latin-1", timeout=60,
    )
    return done.returncode, done.stdout, done.stderr


def output(*args, text):
    status, out, err = run(*args, text=text)
    assert (status, err) == (0, ""), (status, err)
    return out


def numeral(number):
    return (numeral(number // 26) if number >= 26 else "") + chr(ord("a") + number % 26)


def bomb(levels):
    """Returns the symbol of f(P<P<T, T>, P<T, T>>) for 2 levels. Each level doubles the text."""
    doubled = "".join(f"_{numeral(2 + 2 * i)}L" + ("_bG" if i else "G") for i in range(levels))
    return f"_K1f1P1T{doubled}CE"


# These nest deeper than any stack could recurse, or are long in some other way.
COUNT = 200_000
HUGE = [
    "f(" + "Box<" * COUNT + "T" + ">" * COUNT + ")",
    "f(" + "*" * COUNT + "T)",
    "f(" + ", ".join(f"T{i}" for i in range(COUNT)) + ")",
    "a::" * COUNT + "f()",
    "f() -> " * COUNT + "T",
    "f" * COUNT + "()",
]


class Coding(unittest.TestCase):
    def test_both_ways(self):
        symbols = "_K5kmainFE\n_K4swap3Vec1TG_dLCE\n"
        self.assertEqual(output("encode", text="kmain()\r\nswap(Vec<T>,Vec<T>)"), symbols)
        self.assertEqual(output("decode", 20, text=symbols), "kmain()\nswap(Vec<T>, Vec<T>)\n")

    def test_a_bad_line_stops_the_run(self):
        self.assertEqual(
            run("encode", text="f()\ng(\xff)\nh()\n"),
            (1, "_K1fFE\n", "ksym: line 2: not a function's signature, at byte 2\n"),
        )

    def test_each_refusal_is_explained(self):
        for symbol, why in [
            ("memcpy", "not a packed symbol"),
            ("_K1f\xff", "damaged symbol, at byte 4"),
            ("_K1fbCE", "reference to a part that isn't complete, at byte 4"),
            ("_K5kmainFE", "the signature is longer than the limit"),
        ]:
            self.assertEqual(run("decode", 6, text=symbol), (1, "", f"ksym: line 1: {why}\n"))

    def test_bad_usage(self):
        for args in [(), ("decode",), ("decode", -1), ("decode", "9x"), ("decode", 2**32)]:
            self.assertEqual(run(*args)[:2], (2, ""))

    def test_a_bomb_is_refused_without_being_expanded(self):
        self.assertEqual(output("decode", 99, text=bomb(2)), "f(P<P<T, T>, P<T, T>>)\n")
        self.assertEqual(
            run("decode", 2**32 - 1, text=bomb(100_000)),
            (1, "", "ksym: line 1: the signature is longer than the limit\n"),
        )

    def test_huge_signatures_are_restored(self):
        for signature in HUGE:
            symbol = output("encode", text=signature)
            self.assertTrue(output("decode", len(signature), text=symbol) == signature + "\n")
