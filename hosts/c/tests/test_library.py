"""Calls the library from C, without ksym."""
import signal
import unittest

from harness import TOP, build_with_library, run_program
from hostile import array_bomb, bomb, numeral


class Refusals(unittest.TestCase):
    @classmethod
    def setUpClass(cls):
        build_with_library((TOP / "hosts/c/tests/refusals.c").read_text())

    def test_a_narrow_width_is_reported_before_any_damage(self):
        for call in ["fit", "fit_packed"]:
            self.assertEqual(run_program(call, "_K1fbCE", "2"), (0, "too_narrow: the width is less than 3\n", ""))

    def test_a_clone_suffix_is_damage_to_decoding_and_fitting(self):
        for call in ["decode", "fit", "fit_packed"]:
            self.assertEqual(run_program(call, "_K5kmainFE.cold", "60"), (0, "bad_symbol: damaged symbol, at byte 9\n", ""))


class Memory(unittest.TestCase):
    def test_running_out_of_memory_aborts_unless_it_is_inside_try(self):
        build_with_library((TOP / "hosts/c/tests/out_of_memory.c").read_text())
        for args, status, out in [
            (["starved"], 0, "carried on\n"),
            (["capped", bomb(24)], 0, "carried on\n"),
            (["unguarded"], -signal.SIGABRT, ""),
        ]:
            done = run_program(*args)
            self.assertEqual(done[:2], (status, out), done)

    def test_the_filter_stops_at_its_limit_without_building_the_rest(self):
        build_with_library((TOP / "hosts/c/tests/out_of_memory.c").read_text())
        scopes = "_K20000" + "m" * 20_000 + "_aN" + "aN" * 9_999  # These come to a little over 200 MB.
        for name, text, width in [
            ("many symbols", " ".join([bomb(40)] * 400), 100_000),
            ("a whole signature", bomb(28), 2**32 - 1),
            ("many levels", bomb(40), 2**32 - 1),
            ("a part of a level", array_bomb(29).removesuffix("CE") + f"_{numeral(30)}LCE", 2**32 - 1),
            ("all the scopes", scopes + "1fNaCE", 10_001 * 20_002 + 4),
            ("the inner scopes", scopes + "1fNaCE", 100_000_000),
        ]:
            with self.subTest(name):
                done = run_program("limited", text, str(width))
                self.assertEqual(done[:2], (0, "carried on\n"), done)
