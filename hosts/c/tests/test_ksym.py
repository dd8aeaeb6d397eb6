"""Checks `ksym trace`."""
import re
import unittest

from harness import FOLDER, listing, output, real_table, run, trace_command
from hostile import HUGE, bomb
from test_symbol_file import warning


class Tracing(unittest.TestCase):
    def shown(self, symbol, width):
        [line] = listing(["1000"], f"1000 10 T {symbol}\n".encode().decode("latin-1"), width)
        return line.encode("latin-1").decode(errors="replace").removeprefix("0000000000001000  ").removesuffix(" +0x0")

    def test_a_function_holds_only_its_own_addresses(self):
        table = (
            "0000000000002000 0000000000000010 t _K1gFE\n"
            "0000000000001000 0000000000000020 T _K1fFE\n"
            "0000000000001008 0000000000000004 T inner\n"
            "0000000000003000 0000000000000008 D data\n"
            "                 U elsewhere\n"
            "fffffffffffffff0 0000000000000010 T last\n"
        )
        log = "PANIC\n0xfff\n0x1000\n  1009 \n101f\n1020\n0x1021\n2001\n0x3000\nffffffffffffffff\n10000000000001000\n"
        self.assertEqual(output(*trace_command(table, 20), text=log).splitlines(), [
            "PANIC",
            "0000000000000fff  ??",
            "0000000000001000  f() +0x0",
            "0000000000001009  inner +0x1",
            "000000000000101f  f() +0x1f",
            "0000000000001020  f() +0x20 [end]",
            "0000000000001021  ??",
            "0000000000002001  g() +0x1",
            "0000000000003000  ??",
            "ffffffffffffffff  last +0xf",
            "10000000000001000",
        ])

    def test_both_of_two_aliases_are_shown(self):
        self.assertEqual(listing(["1000"], "1000 10 T _K1gFE\n1000 10 T _K1fFE\n", 20), ["0000000000001000  g() = f() +0x0"])

    def test_foreign_and_damaged_names_are_still_shown(self):
        self.assertEqual(self.shown("interrupt_entry", 15), "interrupt_entry")
        self.assertEqual(self.shown("interrupt_entry", 14), "interrupt_e...")
        self.assertEqual(self.shown("_K1fF", 20), "_K1fF (damaged symbol, at byte 5)")
        self.assertEqual(self.shown("_K1fF", 3), "... (damaged symbol, at byte 5)")

    def test_a_plain_name_is_fitted_without_its_suffix_which_always_follows(self):
        self.assertEqual(listing(["0x1004"], "1000 20 t memcpy.part.0\n"), ["0000000000001004  memcpy [clone .part.0] +0x4"])
        self.assertEqual(self.shown("memcpy.part.0", 12), "memcpy [clone .part.0]")
        for width, name in [(60, "handle_page_fault"), (20, "handle_page_fault"), (16, "handle_page_f...")]:
            self.assertEqual(self.shown("handle_page_fault.cold", width), f"{name} [clone .cold]")

    def test_a_plain_name_is_never_called_damaged(self):
        for name in ["_KERNEL_END", "_Kernel", "_Kernel_start", "_K"]:
            self.assertEqual(self.shown(name, 60), name)
            self.assertEqual(self.shown(f"{name}.cold", 60), f"{name} [clone .cold]")

    def test_a_name_that_is_neither_plain_nor_packed_is_shown_whole_with_any_damage(self):
        for name in ["sys$open.cold", "const.cold", "2nd_stage.cold", "memcpy..cold", ".cold"]:
            self.assertEqual(self.shown(name, 60), name)
        self.assertEqual(self.shown("sys$open.cold", 12), "sys$open....")
        self.assertEqual(self.shown("_K5kmainF", 60), "_K5kmainF (damaged symbol, at byte 9)")
        self.assertEqual(self.shown("_KERNEL$END", 60), "_KERNEL$END (damaged symbol, at byte 2)")
        self.assertEqual(self.shown("_KernelE", 60), "_KernelE (reference to a part that isn't complete, at byte 2)")

    def test_a_foreign_name_is_cut_between_characters(self):
        self.assertEqual(self.shown("größe_ändern", 6), "gr...")

    def test_a_foreign_name_keeps_all_the_whole_characters_that_fit(self):
        for name in ["aé中𝛼z" * 2, "𝛼中éa" * 2]:
            lines = [name[:size] + "..." for size in range(len(name))] + [name]
            for width in range(3, len(name.encode()) + 1):
                with self.subTest(name=name, width=width):
                    self.assertEqual(self.shown(name, width), [line for line in lines if len(line.encode()) <= width][-1])

    def test_a_cold_path_is_named_for_its_function(self):
        self.assertEqual(self.shown("_K5kmainFE.cold", 20), "kmain() [clone .cold]")

    def test_a_useless_symbol_file_is_reported(self):
        self.assertEqual(run("trace", FOLDER / "missing.sym", 20)[:2], (1, ""))
        self.assertEqual(run(*trace_command("0000000000001000 T no_size\n"))[:2], (1, ""))

    def test_a_size_of_zero_is_no_size(self):
        self.assertEqual(run(*trace_command("0000000000001000 0000000000000000 T isr\n"))[:2], (1, ""))

    def test_a_symbol_file_is_accepted_just_if_it_can_name_an_address(self):
        for size in ["", "0 ", "0000000000000000 ", "1 ", "0000000000000010 "]:
            for kind in "TtWwAaBbDdRrVU":
                is_function = kind in "TtWw" and "1" in size
                with self.subTest(size=size, kind=kind):
                    self.assertEqual(
                        run(*trace_command(f"1000 {size}{kind} isr\n", 20), text="1000")[:2],
                        (0, "0000000000001000  isr +0x0\n") if is_function else (1, ""),
                    )

    def test_a_symbol_file_that_cannot_be_read_is_reported(self):
        self.assertEqual(run("trace", FOLDER, 20), (1, "", f"ksym: {FOLDER}: Is a directory\n"))

    def test_a_line_of_the_symbol_file_may_end_anywhere(self):
        line = "0x2000 10 T _K1gFE"
        for size in range(len("0x2000 10 T ")):
            table = f"\n\0\n\xff\n1000 10 T _K1fFE\n{line[:size]}"
            self.assertEqual(
                run(*trace_command(table, 20), text="1000\n0x2000\n\n0x\n1000\0\n"),
                (0, "0000000000001000  f() +0x0\n0000000000002000  ??\n\n0x\n1000\0\n", warning(2)),
            )

    def test_a_large_table_keeps_every_function(self):
        numbers = range(2000)
        symbols = output("encode", text="".join(f"f{i}()\n" for i in numbers)).split()
        table = "".join(f"{16 * i:x} 10 T {symbols[i]}\n" for i in numbers)
        self.assertEqual(
            listing([f"{16 * i + 15:x}" for i in numbers], table, 20),
            [f"{16 * i + 15:016x}  f{i}() +0xf" for i in numbers],
        )

    def test_a_bomb_is_folded(self):
        self.assertEqual(self.shown(bomb(100_000), 30), "f(P<P<P<...>, ...>, P<...>>)")
        self.assertLessEqual(len(self.shown(bomb(100_000), 1_000_000)), 1_000_000)

    def test_huge_signatures_are_folded(self):
        for signature in HUGE:
            symbol = output("encode", text=signature).strip()
            for width in [40, len(signature) - 1]:
                line = self.shown(symbol, width)
                self.assertTrue(len(line) <= width and "..." in line)

    def test_symbols_survive_a_real_linker(self):
        signatures = ["mm::alloc(usize) -> *mut u8", "mm::alloc(u32) -> *mut u8", "_x::0<[T; 4]>(&[T; 4])"]
        symbols = output("encode", text="\n".join(signatures)).split()
        source = "".join(f"int {symbol}(void) {{ return {i}; }}\n" for i, symbol in enumerate(symbols))
        table = real_table(source + "int main(void) {}")

        starts = {line.split()[-1]: line.split()[0] for line in table.splitlines()}
        names = dict(zip(symbols, signatures))
        ends = {
            f"{int(start, 16) + int(size, 16):016x}": f", or {names.get(name, name)} +{int(size, 16):#x} [end]"
            for start, size, name in re.findall(r"(\w+) (\w+) [Tt] (\w+)", table)
        }
        self.assertEqual(
            listing([starts[symbol] for symbol in symbols], table, 80),
            [f"{starts[symbol]}  {names[symbol]} +0x0" + ends.get(starts[symbol], "") for symbol in symbols],
        )

    def test_all_the_code_that_an_optimizer_makes_of_a_function_is_named_for_it(self):
        signatures = ["mm::unmap(*mut Page, usize)", "mm::check(*Page, usize) -> u32"]
        unmap, check = output("encode", text="\n".join(signatures)).split()
        source = f"""
            #include <stdlib.h>
            volatile int state;
            static int {check}(int *page, int count) {{ return *page * state + count; }}
            int {unmap}(int *page) {{
              if (state) {{ state = 2; abort(); }}
              return {check}(page, 7) + 1;
            }}
            int main(int count, char **args) {{ return {unmap}(&count); }}
        """
        for flags in ["-O0", "-O2", "-O3", "-Os", "-O2 -flto", "-O2 -fPIC"]:
            table = real_table(source, *flags.split(), "-fno-inline")
            for symbol, signature in zip([unmap, check], signatures):
                starts = [line.split()[0] for line in table.splitlines() if symbol in line]
                self.assertTrue(starts)
                for address in starts:
                    with self.subTest(flags=flags, address=address):
                        self.assertIn(f"  {signature} ", output(*trace_command(table, 80), text=address))

    def test_any_clone_is_shown_as_its_function_and_then_its_suffix(self):
        words = [".cold", ".isra", ".lto_priv", ".__uniq", ".0", ".8812345", ".E"]
        for suffix in words + [first + second for first in words for second in words]:
            symbol = "_K4swap3Vec1TG_dLCE" + suffix
            self.assertEqual(self.shown(symbol, 18), f"swap(Vec<T>, ...) [clone {suffix}]")
            self.assertEqual(output("decode", 20, text=symbol), f"swap(Vec<T>, Vec<T>) [clone {suffix}]\n")

    def test_a_suffix_hides_no_damage(self):
        for rest in [".", "...", "..cold", ".cold.", ".cold x", ".\x1b", "cold", "cold.0"]:
            self.assertEqual(self.shown(f"_K1fFE{rest}", 20), f"_K1fFE{rest} (damaged symbol, at byte 5)")
            self.assertEqual(run("decode", 20, text=f"_K1fFE{rest}")[:2], (1, ""))
        self.assertEqual(self.shown("_K1fF.cold", 20), "_K1fF.cold (damaged symbol, at byte 5)")
        self.assertEqual(self.shown("memcpy.cold", 20), "memcpy [clone .cold]")
