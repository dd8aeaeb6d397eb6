"""Times `ksym trace` on an emulator's log. test/large_logs.sh runs this, on a ksym with no sanitizers."""
import random
import time
import unittest

from harness import listing, output
from listing_model import Function, symbol_file


class LargeLogs(unittest.TestCase):
    """Each has 100,000 functions in no order, and 250,000 lines of four numbers, one of them in a function."""

    COUNT, BASE = 100_000, 0xFFFFFFFF80000000

    def check(self, size_of):
        """Function i starts 64 * i bytes in, and has to be the smallest that holds its own first 48 bytes."""
        draw = random.Random(4)
        symbols = output("encode", text="".join(f"mm::f{i}(usize)\n" for i in range(self.COUNT))).split()
        functions = [Function(self.BASE + 64 * i, size_of(i), symbol) for i, symbol in enumerate(symbols)]
        draw.shuffle(functions)

        log, expected = [], []
        for _ in range(250_000):
            i, offset = draw.randrange(self.COUNT), draw.randrange(48)
            address, below, above = self.BASE + 64 * i + offset, draw.getrandbits(63), 2**64 - 1 - draw.getrandbits(30)
            log.append(f"RAX={below:016x} RIP={address:016x} RSP={above:016x} RBP={above:016x}")
            expected += [log[-1], f"  {address:016x}  mm::f{i}(usize) +{offset:#x}"]

        table, began = symbol_file(functions), time.monotonic()
        shown = listing(log, table)
        self.assertLess(time.monotonic() - began, 10)
        self.assertTrue(shown == expected)

    def test_functions_side_by_side(self):
        self.check(lambda i: 48)

    def test_functions_each_inside_the_one_before(self):
        self.check(lambda i: 64 * (self.COUNT - i))


class LargeTwins(unittest.TestCase):
    def test_a_hundred_thousand_names_for_one_function(self):
        draw = random.Random(7)
        signatures = [f"drivers::irq{i}::handle(&mut Frame)" for i in draw.sample(range(100_000), 100_000)]
        symbols = output("encode", text="\n".join(signatures)).split()
        table = symbol_file(Function(0x1000, 0x1000, symbol) for symbol in symbols)
        offsets = [draw.randrange(0x1000) for _ in range(250_000)]

        began = time.monotonic()
        shown = listing([hex(0x1000 + offset) for offset in offsets], table)
        self.assertLess(time.monotonic() - began, 10)
        names = " = ".join(signatures[:3]) + " [and 99997 more]"
        self.assertTrue(shown == [f"{0x1000 + offset:016x}  {names} +{offset:#x}" for offset in offsets])
