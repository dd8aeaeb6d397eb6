"""Checks `ksym encode` and `ksym decode`."""
import unittest

from harness import output, run
from hostile import COUNT, HUGE, bomb


class Coding(unittest.TestCase):
    def test_both_ways(self):
        symbols = "_K5kmainFE\n_K4swap3Vec1TG_dLCE\n"
        self.assertEqual(output("encode", text="kmain()\r\nswap(Vec<T>,Vec<T>)"), symbols)
        self.assertEqual(output("decode", 20, text=symbols), "kmain()\nswap(Vec<T>, Vec<T>)\n")

    def test_plain_names_go_through_among_signatures(self):
        names, symbols = "_start\nswap(Vec<T>, Vec<T>)\nmemcpy\n", "_start\n_K4swap3Vec1TG_dLCE\nmemcpy\n"
        self.assertEqual(output("encode", text=names), symbols)
        self.assertEqual(output("decode", 100, text=symbols), names)

    def test_a_plain_name_may_have_a_suffix_that_is_outside_the_limit(self):
        self.assertEqual(output("decode", 6, text="memcpy.part.0"), "memcpy [clone .part.0]\n")
        self.assertEqual(run("decode", 5, text="memcpy.part.0")[:2], (1, ""))

    def test_a_refused_name_stops_the_run(self):
        for name in ["mut", "mm::init", "16", "_K1fF", "memcpy.", "memcpy..cold", ".cold", ""]:
            for command in [("encode",), ("decode", 100)]:
                self.assertEqual(run(*command, text=f"_start\n{name}\nmemcpy\n")[:2], (1, "_start\n"))

    def test_a_bad_line_stops_the_run(self):
        self.assertEqual(
            run("encode", text="f()\ng(\xff)\nh()\n"),
            (1, "_K1fFE\n", "ksym: line 2: not a function's signature, at byte 2\n"),
        )

    def test_each_refusal_is_explained(self):
        for symbol, why in [
            ("mem-cpy", "not a packed symbol"),
            ("_K1f\xff", "damaged symbol, at byte 4"),
            ("_K1fbCE", "reference to a part that isn't complete, at byte 4"),
            ("_K5kmainFE", "the signature is longer than the limit"),
        ]:
            self.assertEqual(run("decode", 6, text=symbol), (1, "", f"ksym: line 1: {why}\n"))

    def test_a_bomb_is_refused_without_being_expanded(self):
        self.assertEqual(output("decode", 99, text=bomb(2)), "f(P<P<T, T>, P<T, T>>)\n")
        self.assertEqual(
            run("decode", 2**32 - 1, text=bomb(100_000)),
            (1, "", "ksym: line 1: the signature is longer than the limit\n"),
        )

    def test_a_huge_plain_name_is_restored(self):
        name = "f" * COUNT
        self.assertTrue(output("encode", text=" " * COUNT + name + "\t" * COUNT) == name + "\n")
        self.assertTrue(output("decode", COUNT, text=name) == name + "\n")

    def test_huge_signatures_are_restored(self):
        for signature in HUGE:
            symbol = output("encode", text=signature)
            self.assertTrue(output("decode", len(signature), text=symbol) == signature + "\n")
