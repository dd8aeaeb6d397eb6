"""Checks which lines and addresses of a crash log `ksym trace` names, and for which functions."""
import collections
import random
import re
import unittest

from harness import listing, real_table, run_program

KERNEL = """\
1000 20 T _K2mm3oomN5usizeCE
1020 10 T _K5sched4idleNFE
1040 8 t _K5kmainFE.cold
ffffffffffffff00 100 T top
"""

# The addresses at the bottom, in the middle and at the top of memory.
PLACES = [(middle + step) % 2**64 for middle in [0, 2**63] for step in range(-24, 24)]

Function = collections.namedtuple("Function", "start size name")


def symbol_file(functions):
    return "".join(f"{start:x} {size:x} T {name}\n" for start, size, name in functions)


def drawn_tables():
    """Yields functions in no order, which nest, overlap, touch, tie, share places and names, and run past the top of memory."""
    draw = random.Random(1)
    for _ in range(200):
        starts = [draw.choice(PLACES) for _ in range(draw.choice([1, 2, 3, 10, 40]))]
        sizes = [1, 2, 3, 4, 8, 13] * 8 + [2**63, 2**64 - 1]
        functions = [Function(start, draw.choice(sizes), f"f{i}") for i, start in enumerate(starts)]
        for start, size, name in draw.choices(functions, k=draw.randrange(4)):
            functions += [Function(start, size, draw.choice([name, "f0", *"abcde"])) for _ in range(draw.randrange(8))]
        yield draw.sample(functions, len(functions))


def names_at(functions, start, size):
    names = list(dict.fromkeys(f.name for f in functions if (f.start, f.size) == (start, size)))
    return " = ".join(names[:3]) + (f" [and {len(names) - 3} more]" if names[3:] else "")


def named(functions, address):
    """A slow model of the names for an address. Python's sums don't wrap, and min takes the first of a tie."""
    holding = [f for f in functions if f.start <= address < f.start + f.size]
    ending = [f for f in functions if f.start + f.size == address]
    chosen = [(min(found, key=lambda f: f.size), end) for found, end in [(holding, ""), (ending, " [end]")] if found]
    return ", or ".join(f"{names_at(functions, f.start, f.size)} +{address - f.start:#x}{end}" for f, end in chosen)


def looked_up(functions, address):
    return f"{address:016x}  {named(functions, address) or '??'}"


def number(word):
    """Returns the word's value, if it's a hexadecimal number of 64 bits."""
    if re.fullmatch("(0[xX])?[0-9a-fA-F]+", word) and int(word, 16) < 2**64:
        return int(word, 16)


def is_full(word):
    return word.startswith(("0x", "0X")) or len(word) >= 8


def model(functions, line):
    """Returns the lines that a line of the log should give."""
    word = line.strip(" \t")
    address = number(word)
    if address is not None and (is_full(word) or named(functions, address)):
        return [looked_up(functions, address)]
    words = re.findall("[0-9A-Za-z_]+", re.sub(r"\x1b\[[0-9;]*[A-Za-z]", " ", line))
    addresses = [number(word) for word in words if is_full(word)]
    return [line] + [f"  {looked_up(functions, at)}" for at in addresses if at is not None and named(functions, at)]


def drawn_word(draw):
    """Returns a number, spelled in any way, or something that is nearly one."""
    value = draw.choice([draw.randrange(24), draw.choice(PLACES), draw.choice(PLACES) + 2**64, 0xDEAD])
    digits = format(value, draw.choice("xX")).zfill(draw.choice([1, 1, 6, 7, 8, 9, 16, 17, 40]))
    before = draw.choice(["", "0x", "0X"] * 5 + ["x", "_", "00x", "0x0x"])
    return before + draw.choice([digits] * 15 + [""]) + draw.choice([""] * 15 + ["h", "_", "x"])


class LastCalls(unittest.TestCase):
    def test_both_readings_are_shown_and_each_gets_the_whole_width(self):
        self.assertEqual(listing(["0x1020"], KERNEL), ["0000000000001020  sched::idle() +0x0, or mm::oom(usize) +0x20 [end]"])
        self.assertEqual(
            listing(["0x1020"], KERNEL, width=12),
            ["0000000000001020  ...::idle() +0x0, or mm::oom(...) +0x20 [end]"],
        )

    def test_a_function_ends_at_one_address_without_wrapping_around(self):
        self.assertEqual(listing(["0x1030", "0x1031", "0x1048", "0x0"], KERNEL), [
            "0000000000001030  sched::idle() +0x10 [end]",
            "0000000000001031  ??",
            "0000000000001048  kmain() [clone .cold] +0x8 [end]",
            "0000000000000000  ??",
        ])

    def test_the_smallest_that_ends_there_is_shown(self):
        self.assertEqual(
            listing(["0x1020"], KERNEL + "1018 8 t tail\n1018 8 t alias\n"),
            ["0000000000001020  sched::idle() +0x0, or tail = alias +0x8 [end]"],
        )

    def test_each_name_has_its_own_note(self):
        self.assertEqual(
            listing(["0x1010"], "1000 10 T _K1fF\n1010 10 T _K1gFE.cold\n"),
            ["0000000000001010  g() [clone .cold] +0x0, or _K1fF (damaged symbol, at byte 5) +0x10 [end]"],
        )

    def test_a_real_return_address_names_the_function_that_called_panic(self):
        source = r"""
            #include <stdio.h>
            #include <stdlib.h>
            _Noreturn void panic(void) { printf("%p", __builtin_return_address(0)); exit(0); }
            void _K2mm3oomN5usizeCE(size_t size) { panic(); }
            void _K5sched4idleNFE(void) {}
            int main(int count, char **args) { _K2mm3oomN5usizeCE(count); }
        """
        for level in ["-O0", "-Os", "-O2"]:
            with self.subTest(level):
                table = real_table(source, level, "-fno-inline", "-no-pie")
                status, address, _ = run_program()
                self.assertEqual(status, 0)
                [line] = listing([address], table)
                self.assertIn(" mm::oom(usize) ", line)

    def test_every_address_is_listed_as_the_model_lists_it(self):
        for functions in drawn_tables():
            self.assertEqual(
                listing(map(hex, PLACES), symbol_file(functions)),
                [looked_up(functions, address) for address in PLACES],
                functions,
            )

    def test_no_name_is_false_or_hidden_and_no_reading_is_missed(self):
        for functions in drawn_tables():
            by_place = collections.defaultdict(set)
            for start, size, name in functions:
                by_place[start, size].add(name)
            for address, line in zip(PLACES, listing(map(hex, PLACES), symbol_file(functions)), strict=True):
                shown = set()
                for names, more, offset, end in re.findall(r"(\w+(?: = \w+)*)(?: \[and (\d+) more])? \+(\w+)( \[end])?", line):
                    names, offset = set(names.split(" = ")), int(offset, 16)
                    self.assertTrue(any(
                        start + offset == address and (offset == size if end else offset < size)
                        and names <= there and len(names) + int(more or 0) == len(there)
                        for (start, size), there in by_place.items()
                    ), (line, functions))
                    shown.add(bool(end))
                possible = {address - start == size for start, size, _ in functions if 0 <= address - start <= size}
                self.assertEqual(shown, possible, (line, functions))


class Twins(unittest.TestCase):
    TABLE = (
        "1000 20 T get_disk_flags\n1000 20 T _K3nic5flagsNFE\n"
        "1020 10 W adc_irq\n1020 10 W adc_irq\n1020 10 T default_handler\n1020 10 W timer_irq\n1020 10 W uart_irq\n"
    )

    def test_three_names_are_shown_at_most_and_the_rest_are_counted(self):
        handlers = "adc_irq = default_handler = timer_irq [and 1 more]"
        self.assertEqual(listing(["0x1004", "0x1020", "0x1024"], self.TABLE), [
            "0000000000001004  get_disk_flags = nic::flags() +0x4",
            f"0000000000001020  {handlers} +0x0, or get_disk_flags = nic::flags() +0x20 [end]",
            f"0000000000001024  {handlers} +0x4",
        ])

    def test_each_name_gets_the_whole_width_and_its_own_note(self):
        self.assertEqual(listing(["0x1004"], self.TABLE, 12), ["0000000000001004  get_disk_... = nic::flags() +0x4"])
        self.assertEqual(
            listing(["0x1004"], "1000 10 T _K1fF\n1000 10 t _K1gFE.cold\n1000 10 T _K1gFE\n"),
            ["0000000000001004  _K1fF (damaged symbol, at byte 5) = g() [clone .cold] = g() +0x4"],
        )

    def test_names_that_are_cut_to_the_same_text_are_still_two(self):
        self.assertEqual(listing(["0x1004"], self.TABLE, 3), ["0000000000001004  ... = ... +0x4"])

    def test_another_size_or_data_is_no_twin(self):
        self.assertEqual(listing(["0x1004"], self.TABLE + "1000 8 t entry\n1000 8 D table\n"), ["0000000000001004  entry +0x4"])

    def test_real_aliases_are_all_shown(self):
        source = """
            void default_handler(void) {}
            void adc_irq(void) __attribute__((weak, alias("default_handler")));
            int main(void) {}
        """
        table = real_table(source)
        [line] = listing(re.findall(r"(\w+) \w+ T default_handler", table), table)
        self.assertIn("  adc_irq = default_handler +0x0", line)


class StrayNumbers(unittest.TestCase):
    def test_a_short_number_is_looked_up_only_if_it_has_a_name(self):
        self.assertEqual(listing(["14", "dead", "0000014", "00000014", "1004", "1030"], KERNEL), [
            "14",
            "dead",
            "0000014",
            "0000000000000014  ??",
            "0000000000001004  mm::oom(usize) +0x4",
            "0000000000001030  sched::idle() +0x10 [end]",
        ])

    def test_a_line_of_one_word_is_rewritten_just_if_it_is_an_address(self):
        draw = random.Random(2)
        spaces = ["", "", " ", "\t", " " * 8]
        for functions in drawn_tables():
            log = [draw.choice(spaces) + drawn_word(draw) + draw.choice(spaces) for _ in range(100)]
            self.assertEqual(
                listing(log, symbol_file(functions)),
                [shown for line in log for shown in model(functions, line)],
                functions,
            )


class LabelledAddresses(unittest.TestCase):
    def test_each_address_in_a_line_is_named_after_it(self):
        line = "RIP: 0x1004 RSP: 0x7000 from [<00001030>] RAX=0X1004"
        self.assertEqual(listing([line], KERNEL), [
            line,
            "  0000000000001004  mm::oom(usize) +0x4",
            "  0000000000001030  sched::idle() +0x10 [end]",
            "  0000000000001004  mm::oom(usize) +0x4",
        ])

    def test_other_words_add_nothing(self):
        line = "size 1004 at_0x1004 0x1004h 0x10000000000001004"
        self.assertEqual(listing([line], KERNEL), [line])

    def test_an_added_line_has_both_readings_at_the_whole_width(self):
        self.assertEqual(
            listing(["RIP: 0x1020"], KERNEL, width=12),
            ["RIP: 0x1020", "  0000000000001020  ...::idle() +0x0, or mm::oom(...) +0x20 [end]"],
        )

    def test_any_byte_but_a_letter_a_digit_or_an_underscore_parts_two_words(self):
        functions = [Function(0x1000, 0x20, "f")]
        others = [chr(byte) for byte in range(256) if chr(byte) != "\n"]
        log = [line for other in others for line in [f"0x1004{other}00001008", f"{other}0x1004{other} "]]
        self.assertEqual(listing(log, symbol_file(functions)), [shown for line in log for shown in model(functions, line)])

    def test_any_log_is_listed_as_the_model_lists_it(self):
        draw = random.Random(3)
        gaps = [" ", " ", "\t", "", "RIP: ", "=", "-", "+", ".", "[<", ">]", "\0", "\xe9", "\r ", "\x1b[1m"]
        gaps += ["\x1b[01;31m", "\x1b[K", "\x1b[", "\x1b", ";"]
        for functions in drawn_tables():
            log = [
                "".join(draw.choice([drawn_word(draw), draw.choice(gaps)]) for _ in range(draw.randrange(12)))
                for _ in range(60)
            ]
            self.assertEqual(
                listing(log, symbol_file(functions)),
                [shown for line in log for shown in model(functions, line)],
                functions,
            )


class ColourCodes(unittest.TestCase):
    NAMED = "  0000000000001004  mm::oom(usize) +0x4"

    def test_an_address_after_a_colour_code_is_named_and_the_line_is_not_filtered(self):
        line = "RIP: \x1b[1m0x1004\x1b[0m _K5kmainFE"
        self.assertEqual(listing([line], "1000 20 T _K2mm3oomN5usizeCE\n"), [line, self.NAMED])

    def test_a_word_begins_where_a_colour_code_ends(self):
        for line in ["\x1b[m0x1004", "\x1b[01;31m\x1b[K00001004", "at\x1b[1m0x1004", "\x1b\x1b[1m0x1004"]:
            self.assertEqual(listing([line], KERNEL), [line, self.NAMED])

    def test_no_part_of_a_colour_code_is_an_address(self):
        log = ["\x1b[0x1004", "\x1b[0000100a", "\x1b[00001004;1m", "\x1b[1mm0x1004"]
        self.assertEqual(listing(log, KERNEL), log)

    def test_a_colour_code_with_no_letter_is_ordinary_text(self):
        for line in ["\x1b[00001004", "\x1b[1;00001004;", "\x1b[00001004\0m", "\x1b[00001004\xe9"]:
            self.assertEqual(listing([line], KERNEL), [line, self.NAMED])
