"""Checks which lines and words of a log `ksym trace` looks up, and how it shows a function's name."""
import random
import re
import unittest

from harness import listing, output, real_table, run, trace_command
from hostile import HUGE, bomb
from listing_model import KERNEL, PLACES, Function, drawn_tables, model, symbol_file


def drawn_word(draw):
    """Returns a number, spelled in any way, or something that is nearly one."""
    value = draw.choice([draw.randrange(24), draw.choice(PLACES), draw.choice(PLACES) + 2**64, 0xDEAD])
    digits = format(value, draw.choice("xX")).zfill(draw.choice([1, 1, 6, 7, 8, 9, 16, 17, 40]))
    before = draw.choice(["", "0x", "0X"] * 5 + ["x", "_", "00x", "0x0x"])
    return before + draw.choice([digits] * 15 + [""]) + draw.choice([""] * 15 + ["h", "_", "x"])


def shown(symbol, width):
    """Returns what a listing shows for a function of that name. Both are in UTF-8."""
    [line] = listing(["1000"], f"1000 10 T {symbol}\n".encode().decode("latin-1"), width)
    return line.encode("latin-1").decode(errors="replace").removeprefix("0000000000001000  ").removesuffix(" +0x0")


class StrayNumbers(unittest.TestCase):
    def test_a_short_number_is_looked_up_only_if_it_has_a_name(self):
        self.assertEqual(listing(["14", "dead", "0000014", "00000014", "1004", "1030"], KERNEL), [
            "14",
            "dead",
            "0000014",
            "0000000000000014  ??",
            "0000000000001004  mm::oom(usize) +0x4",
            "0000000000001030  sched::idle() +0x10 [end]",
        ])

    def test_a_line_of_one_word_is_rewritten_just_if_it_is_an_address(self):
        draw = random.Random(2)
        spaces = ["", "", " ", "\t", " " * 8]
        for functions in drawn_tables():
            log = [draw.choice(spaces) + drawn_word(draw) + draw.choice(spaces) for _ in range(100)]
            self.assertEqual(
                listing(log, symbol_file(functions)),
                [shown for line in log for shown in model(functions, line)],
                functions,
            )


class LabelledAddresses(unittest.TestCase):
    def test_each_address_in_a_line_is_named_after_it(self):
        line = "RIP: 0x1004 RSP: 0x7000 from [<00001030>] RAX=0X1004"
        self.assertEqual(listing([line], KERNEL), [
            line,
            "  0000000000001004  mm::oom(usize) +0x4",
            "  0000000000001030  sched::idle() +0x10 [end]",
            "  0000000000001004  mm::oom(usize) +0x4",
        ])

    def test_other_words_add_nothing(self):
        line = "size 1004 at_0x1004 0x1004h 0x10000000000001004"
        self.assertEqual(listing([line], KERNEL), [line])

    def test_an_added_line_has_both_readings_at_the_whole_width(self):
        self.assertEqual(
            listing(["RIP: 0x1020"], KERNEL, width=12),
            ["RIP: 0x1020", "  0000000000001020  ...::idle() +0x0, or mm::oom(...) +0x20 [end]"],
        )

    def test_any_byte_but_a_letter_a_digit_or_an_underscore_parts_two_words(self):
        functions = [Function(0x1000, 0x20, "f")]
        others = [chr(byte) for byte in range(256) if chr(byte) != "\n"]
        log = [line for other in others for line in [f"0x1004{other}00001008", f"{other}0x1004{other} "]]
        self.assertEqual(listing(log, symbol_file(functions)), [shown for line in log for shown in model(functions, line)])

    def test_any_log_is_listed_as_the_model_lists_it(self):
        draw = random.Random(3)
        gaps = [" ", " ", "\t", "", "RIP: ", "=", "-", "+", ".", "[<", ">]", "\0", "\xe9", "\r ", "\x1b[1m"]
        gaps += ["\x1b[01;31m", "\x1b[K", "\x1b[", "\x1b", ";"]
        for functions in drawn_tables():
            log = [
                "".join(draw.choice([drawn_word(draw), draw.choice(gaps)]) for _ in range(draw.randrange(12)))
                for _ in range(60)
            ]
            self.assertEqual(
                listing(log, symbol_file(functions)),
                [shown for line in log for shown in model(functions, line)],
                functions,
            )


class ColourCodes(unittest.TestCase):
    NAMED = "  0000000000001004  mm::oom(usize) +0x4"

    def test_an_address_after_a_colour_code_is_named_and_the_line_is_not_filtered(self):
        line = "RIP: \x1b[1m0x1004\x1b[0m _K5kmainFE"
        self.assertEqual(listing([line], "1000 20 T _K2mm3oomN5usizeCE\n"), [line, self.NAMED])

    def test_a_word_begins_where_a_colour_code_ends(self):
        for line in ["\x1b[m0x1004", "\x1b[01;31m\x1b[K00001004", "at\x1b[1m0x1004", "\x1b\x1b[1m0x1004"]:
            self.assertEqual(listing([line], KERNEL), [line, self.NAMED])

    def test_no_part_of_a_colour_code_is_an_address(self):
        log = ["\x1b[0x1004", "\x1b[0000100a", "\x1b[00001004;1m", "\x1b[1mm0x1004"]
        self.assertEqual(listing(log, KERNEL), log)

    def test_a_colour_code_with_no_letter_is_ordinary_text(self):
        for line in ["\x1b[00001004", "\x1b[1;00001004;", "\x1b[00001004\0m", "\x1b[00001004\xe9"]:
            self.assertEqual(listing([line], KERNEL), [line, self.NAMED])


class Names(unittest.TestCase):
    def test_foreign_and_damaged_names_are_still_shown(self):
        self.assertEqual(shown("interrupt_entry", 15), "interrupt_entry")
        self.assertEqual(shown("interrupt_entry", 14), "interrupt_e...")
        self.assertEqual(shown("_K1fF", 20), "_K1fF (damaged symbol, at byte 5)")
        self.assertEqual(shown("_K1fF", 3), "... (damaged symbol, at byte 5)")

    def test_a_plain_name_is_never_called_damaged(self):
        for name in ["_KERNEL_END", "_Kernel", "_Kernel_start", "_K"]:
            self.assertEqual(shown(name, 60), name)
            self.assertEqual(shown(f"{name}.cold", 60), f"{name} [clone .cold]")

    def test_a_name_that_is_neither_plain_nor_packed_is_shown_whole_with_any_damage(self):
        for name in ["sys$open.cold", "const.cold", "2nd_stage.cold", "memcpy..cold", ".cold"]:
            self.assertEqual(shown(name, 60), name)
        self.assertEqual(shown("sys$open.cold", 12), "sys$open....")
        self.assertEqual(shown("_K5kmainF", 60), "_K5kmainF (damaged symbol, at byte 9)")
        self.assertEqual(shown("_KERNEL$END", 60), "_KERNEL$END (damaged symbol, at byte 2)")
        self.assertEqual(shown("_KernelE", 60), "_KernelE (reference to a part that isn't complete, at byte 2)")

    def test_a_foreign_name_keeps_all_the_whole_characters_that_fit(self):
        for name in ["aé中𝛼z" * 2, "𝛼中éa" * 2]:
            lines = [name[:size] + "..." for size in range(len(name))] + [name]
            for width in range(3, len(name.encode()) + 1):
                with self.subTest(name=name, width=width):
                    self.assertEqual(shown(name, width), [line for line in lines if len(line.encode()) <= width][-1])

    def test_a_bomb_is_folded(self):
        self.assertEqual(shown(bomb(100_000), 30), "f(P<P<P<...>, ...>, P<...>>)")
        self.assertLessEqual(len(shown(bomb(100_000), 1_000_000)), 1_000_000)

    def test_huge_signatures_are_folded(self):
        for signature in HUGE:
            symbol = output("encode", text=signature).strip()
            for width in [40, len(signature) - 1]:
                line = shown(symbol, width)
                self.assertTrue(len(line) <= width and "..." in line)

    def test_symbols_survive_a_real_linker(self):
        signatures = ["mm::alloc(usize) -> *mut u8", "mm::alloc(u32) -> *mut u8", "_x::0<[T; 4]>(&[T; 4])"]
        symbols = output("encode", text="\n".join(signatures)).split()
        source = "".join(f"int {symbol}(void) {{ return {i}; }}\n" for i, symbol in enumerate(symbols))
        table = real_table(source + "int main(void) {}")

        starts = {line.split()[-1]: line.split()[0] for line in table.splitlines()}
        names = dict(zip(symbols, signatures))
        ends = {
            f"{int(start, 16) + int(size, 16):016x}": f", or {names.get(name, name)} +{int(size, 16):#x} [end]"
            for start, size, name in re.findall(r"(\w+) (\w+) [Tt] (\w+)", table)
        }
        self.assertEqual(
            listing([starts[symbol] for symbol in symbols], table, 80),
            [f"{starts[symbol]}  {names[symbol]} +0x0" + ends.get(starts[symbol], "") for symbol in symbols],
        )


class Clones(unittest.TestCase):
    def test_any_clone_is_shown_as_its_function_and_then_its_suffix(self):
        words = [".cold", ".isra", ".lto_priv", ".__uniq", ".0", ".8812345", ".E"]
        for suffix in words + [first + second for first in words for second in words]:
            symbol = "_K4swap3Vec1TG_dLCE" + suffix
            self.assertEqual(shown(symbol, 18), f"swap(Vec<T>, ...) [clone {suffix}]")
            self.assertEqual(output("decode", 20, text=symbol), f"swap(Vec<T>, Vec<T>) [clone {suffix}]\n")

    def test_a_plain_name_is_fitted_without_its_suffix_which_always_follows(self):
        self.assertEqual(listing(["0x1004"], "1000 20 t memcpy.part.0\n"), ["0000000000001004  memcpy [clone .part.0] +0x4"])
        self.assertEqual(shown("memcpy.part.0", 12), "memcpy [clone .part.0]")
        for width, name in [(60, "handle_page_fault"), (20, "handle_page_fault"), (16, "handle_page_f...")]:
            self.assertEqual(shown("handle_page_fault.cold", width), f"{name} [clone .cold]")

    def test_a_suffix_hides_no_damage(self):
        for rest in [".", "...", "..cold", ".cold.", ".cold x", ".\x1b", "cold", "cold.0"]:
            self.assertEqual(shown(f"_K1fFE{rest}", 20), f"_K1fFE{rest} (damaged symbol, at byte 5)")
            self.assertEqual(run("decode", 20, text=f"_K1fFE{rest}")[:2], (1, ""))
        self.assertEqual(shown("_K1fF.cold", 20), "_K1fF.cold (damaged symbol, at byte 5)")
        self.assertEqual(shown("memcpy.cold", 20), "memcpy [clone .cold]")

    def test_all_the_code_that_an_optimizer_makes_of_a_function_is_named_for_it(self):
        signatures = ["mm::unmap(*mut Page, usize)", "mm::check(*Page, usize) -> u32"]
        unmap, check = output("encode", text="\n".join(signatures)).split()
        source = f"""
            #include <stdlib.h>
            volatile int state;
            static int {check}(int *page, int count) {{ return *page * state + count; }}
            int {unmap}(int *page) {{
              if (state) {{ state = 2; abort(); }}
              return {check}(page, 7) + 1;
            }}
            int main(int count, char **args) {{ return {unmap}(&count); }}
        """
        for flags in ["-O0", "-O2", "-O3", "-Os", "-O2 -flto", "-O2 -fPIC"]:
            table = real_table(source, *flags.split(), "-fno-inline")
            for symbol, signature in zip([unmap, check], signatures):
                starts = [line.split()[0] for line in table.splitlines() if symbol in line]
                self.assertTrue(starts)
                for address in starts:
                    with self.subTest(flags=flags, address=address):
                        self.assertIn(f"  {signature} ", output(*trace_command(table, 80), text=address))
