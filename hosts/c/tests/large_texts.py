"""Times `ksym filter`. test/large_logs.sh runs this, on a ksym with no sanitizers."""
import time
import unittest

from harness import output
from hostile import array_bomb, bomb


class LargeTexts(unittest.TestCase):
    def check(self, text, expected, width=60):
        began = time.monotonic()
        shown = output("filter", width, text=text)
        self.assertLess(time.monotonic() - began, 10)
        self.assertTrue(shown == expected)

    def test_a_million_lines_of_disassembly(self):
        signature = "kernel::scheduler::RunQueue<Task>::pick_next_runnable_task(&mut Processor, Option<Deadline>) -> *Task"
        symbol = output("encode", text=signature).strip()
        plain = "ffffffff80100012:\t48 89 e5             \tmov    %rsp,%rbp\n" * 9
        call = "ffffffff80100015:\te8 26 00 00 00       \tcall   80100040 <{}+0x8>\n"
        folded = "kernel::scheduler::RunQueue<...>::pick_next_runnable_task..."
        self.check((plain + call.format(symbol)) * 100_000, (plain + call.format(folded)) * 100_000)

    def test_a_line_of_a_million_symbols(self):
        self.check("_K1fFE " * 1_000_000, "f() " * 1_000_000)

    def test_a_suffix_of_a_million_symbols(self):
        self.check("_K1fFE." * 1_000_000, "f() [clone " + "._K1fFE" * 999_999 + "].")

    def test_long_runs_that_come_to_nothing(self):
        for text in ["\x1b[" + "1;" * 3_000_000, "\x1b[" * 3_000_000, "_K" * 3_000_000, "_K1fF." * 1_000_000]:
            self.check(text, text)

    def test_ten_thousand_bombs(self):
        self.check(f"{bomb(40)} " * 10_000, "f(P<P<P<P<...>, P<...>>, P<...>>, P<P<...>, P<...>>>) " * 10_000)

    def test_a_width_costs_nothing_if_it_is_not_used(self):
        self.assertEqual(output("filter", 60, text=array_bomb(2)), "f([[T; T]; [T; T]])")
        for width in [100_000, 2**32 - 1]:
            self.check(f"{array_bomb(40)} " * 10_000, "f(...) " * 10_000, width)
