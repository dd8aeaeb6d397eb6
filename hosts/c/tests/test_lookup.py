"""Checks which functions `ksym trace` finds for an address."""
import collections
import re
import unittest

from harness import listing, output, real_table, run_program, trace_command
from listing_model import KERNEL, PLACES, drawn_tables, looked_up, symbol_file


class Holders(unittest.TestCase):
    def test_a_function_holds_only_its_own_addresses(self):
        table = (
            "0000000000002000 0000000000000010 t _K1gFE\n"
            "0000000000001000 0000000000000020 T _K1fFE\n"
            "0000000000001008 0000000000000004 T inner\n"
            "0000000000003000 0000000000000008 D data\n"
            "                 U elsewhere\n"
            "fffffffffffffff0 0000000000000010 T last\n"
        )
        log = "PANIC\n0xfff\n0x1000\n  1009 \n101f\n1020\n0x1021\n2001\n0x3000\nffffffffffffffff\n10000000000001000\n"
        self.assertEqual(output(*trace_command(table, 20), text=log).splitlines(), [
            "PANIC",
            "0000000000000fff  ??",
            "0000000000001000  f() +0x0",
            "0000000000001009  inner +0x1",
            "000000000000101f  f() +0x1f",
            "0000000000001020  f() +0x20 [end]",
            "0000000000001021  ??",
            "0000000000002001  g() +0x1",
            "0000000000003000  ??",
            "ffffffffffffffff  last +0xf",
            "10000000000001000",
        ])

    def test_a_large_table_keeps_every_function(self):
        numbers = range(2000)
        symbols = output("encode", text="".join(f"f{i}()\n" for i in numbers)).split()
        table = "".join(f"{16 * i:x} 10 T {symbols[i]}\n" for i in numbers)
        self.assertEqual(
            listing([f"{16 * i + 15:x}" for i in numbers], table, 20),
            [f"{16 * i + 15:016x}  f{i}() +0xf" for i in numbers],
        )


class LastCalls(unittest.TestCase):
    def test_both_readings_are_shown_and_each_gets_the_whole_width(self):
        self.assertEqual(listing(["0x1020"], KERNEL), ["0000000000001020  sched::idle() +0x0, or mm::oom(usize) +0x20 [end]"])
        self.assertEqual(
            listing(["0x1020"], KERNEL, width=12),
            ["0000000000001020  ...::idle() +0x0, or mm::oom(...) +0x20 [end]"],
        )

    def test_a_function_ends_at_one_address_without_wrapping_around(self):
        self.assertEqual(listing(["0x1030", "0x1031", "0x1048", "0x0"], KERNEL), [
            "0000000000001030  sched::idle() +0x10 [end]",
            "0000000000001031  ??",
            "0000000000001048  kmain() [clone .cold] +0x8 [end]",
            "0000000000000000  ??",
        ])

    def test_the_smallest_that_ends_there_is_shown(self):
        self.assertEqual(
            listing(["0x1020"], KERNEL + "1018 8 t tail\n1018 8 t alias\n"),
            ["0000000000001020  sched::idle() +0x0, or tail = alias +0x8 [end]"],
        )

    def test_each_name_has_its_own_note(self):
        self.assertEqual(
            listing(["0x1010"], "1000 10 T _K1fF\n1010 10 T _K1gFE.cold\n"),
            ["0000000000001010  g() [clone .cold] +0x0, or _K1fF (damaged symbol, at byte 5) +0x10 [end]"],
        )

    def test_a_real_return_address_names_the_function_that_called_panic(self):
        source = r"""
            #include <stdio.h>
            #include <stdlib.h>
            _Noreturn void panic(void) { printf("%p", __builtin_return_address(0)); exit(0); }
            void _K2mm3oomN5usizeCE(size_t size) { panic(); }
            void _K5sched4idleNFE(void) {}
            int main(int count, char **args) { _K2mm3oomN5usizeCE(count); }
        """
        for level in ["-O0", "-Os", "-O2"]:
            with self.subTest(level):
                table = real_table(source, level, "-fno-inline", "-no-pie")
                status, address, _ = run_program()
                self.assertEqual(status, 0)
                [line] = listing([address], table)
                self.assertIn(" mm::oom(usize) ", line)


class Twins(unittest.TestCase):
    TABLE = (
        "1000 20 T get_disk_flags\n1000 20 T _K3nic5flagsNFE\n"
        "1020 10 W adc_irq\n1020 10 W adc_irq\n1020 10 T default_handler\n1020 10 W timer_irq\n1020 10 W uart_irq\n"
    )

    def test_three_names_are_shown_at_most_and_the_rest_are_counted(self):
        handlers = "adc_irq = default_handler = timer_irq [and 1 more]"
        self.assertEqual(listing(["0x1004", "0x1020", "0x1024"], self.TABLE), [
            "0000000000001004  get_disk_flags = nic::flags() +0x4",
            f"0000000000001020  {handlers} +0x0, or get_disk_flags = nic::flags() +0x20 [end]",
            f"0000000000001024  {handlers} +0x4",
        ])

    def test_each_name_gets_the_whole_width_and_its_own_note(self):
        self.assertEqual(listing(["0x1004"], self.TABLE, 12), ["0000000000001004  get_disk_... = nic::flags() +0x4"])
        self.assertEqual(
            listing(["0x1004"], "1000 10 T _K1fF\n1000 10 t _K1gFE.cold\n1000 10 T _K1gFE\n"),
            ["0000000000001004  _K1fF (damaged symbol, at byte 5) = g() [clone .cold] = g() +0x4"],
        )

    def test_names_that_are_cut_to_the_same_text_are_still_two(self):
        self.assertEqual(listing(["0x1004"], self.TABLE, 3), ["0000000000001004  ... = ... +0x4"])

    def test_another_size_or_data_is_no_twin(self):
        self.assertEqual(listing(["0x1004"], self.TABLE + "1000 8 t entry\n1000 8 D table\n"), ["0000000000001004  entry +0x4"])

    def test_real_aliases_are_all_shown(self):
        source = """
            void default_handler(void) {}
            void adc_irq(void) __attribute__((weak, alias("default_handler")));
            int main(void) {}
        """
        table = real_table(source)
        [line] = listing(re.findall(r"(\w+) \w+ T default_handler", table), table)
        self.assertIn("  adc_irq = default_handler +0x0", line)


class WholeLookup(unittest.TestCase):
    def test_every_address_is_listed_as_the_model_lists_it(self):
        for functions in drawn_tables():
            self.assertEqual(
                listing(map(hex, PLACES), symbol_file(functions)),
                [looked_up(functions, address) for address in PLACES],
                functions,
            )

    def test_no_name_is_false_or_hidden_and_no_reading_is_missed(self):
        for functions in drawn_tables():
            by_place = collections.defaultdict(set)
            for start, size, name in functions:
                by_place[start, size].add(name)
            for address, line in zip(PLACES, listing(map(hex, PLACES), symbol_file(functions)), strict=True):
                shown = set()
                for names, more, offset, end in re.findall(r"(\w+(?: = \w+)*)(?: \[and (\d+) more])? \+(\w+)( \[end])?", line):
                    names, offset = set(names.split(" = ")), int(offset, 16)
                    self.assertTrue(any(
                        start + offset == address and (offset == size if end else offset < size)
                        and names <= there and len(names) + int(more or 0) == len(there)
                        for (start, size), there in by_place.items()
                    ), (line, functions))
                    shown.add(bool(end))
                possible = {address - start == size for start, size, _ in functions if 0 <= address - start <= size}
                self.assertEqual(shown, possible, (line, functions))
