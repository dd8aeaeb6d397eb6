"""Checks ksym's commands, README.md's examples and the library's use of memory."""
import re
import select
import signal
import subprocess
import unittest

from harness import FOLDER, TOP
from harness import build_with_library, listing, output, real_table, run, run_program, start, trace_command
from hostile import COUNT, HUGE, array_bomb, bomb, numeral
from test_symbol_file import warning


class Coding(unittest.TestCase):
    def test_both_ways(self):
        symbols = "_K5kmainFE\n_K4swap3Vec1TG_dLCE\n"
        self.assertEqual(output("encode", text="kmain()\r\nswap(Vec<T>,Vec<T>)"), symbols)
        self.assertEqual(output("decode", 20, text=symbols), "kmain()\nswap(Vec<T>, Vec<T>)\n")

    def test_plain_names_go_through_among_signatures(self):
        names, symbols = "_start\nswap(Vec<T>, Vec<T>)\nmemcpy\n", "_start\n_K4swap3Vec1TG_dLCE\nmemcpy\n"
        self.assertEqual(output("encode", text=names), symbols)
        self.assertEqual(output("decode", 100, text=symbols), names)

    def test_a_plain_name_may_have_a_suffix_that_is_outside_the_limit(self):
        self.assertEqual(output("decode", 6, text="memcpy.part.0"), "memcpy [clone .part.0]\n")
        self.assertEqual(run("decode", 5, text="memcpy.part.0")[:2], (1, ""))

    def test_a_refused_name_stops_the_run(self):
        for name in ["mut", "mm::init", "16", "_K1fF", "memcpy.", "memcpy..cold", ".cold", ""]:
            for command in [("encode",), ("decode", 100)]:
                self.assertEqual(run(*command, text=f"_start\n{name}\nmemcpy\n")[:2], (1, "_start\n"))

    def test_a_bad_line_stops_the_run(self):
        self.assertEqual(
            run("encode", text="f()\ng(\xff)\nh()\n"),
            (1, "_K1fFE\n", "ksym: line 2: not a function's signature, at byte 2\n"),
        )

    def test_each_refusal_is_explained(self):
        for symbol, why in [
            ("mem-cpy", "not a packed symbol"),
            ("_K1f\xff", "damaged symbol, at byte 4"),
            ("_K1fbCE", "reference to a part that isn't complete, at byte 4"),
            ("_K5kmainFE", "the signature is longer than the limit"),
        ]:
            self.assertEqual(run("decode", 6, text=symbol), (1, "", f"ksym: line 1: {why}\n"))

    def test_bad_usage(self):
        for args in [(), ("decode",), ("decode", -1), ("decode", "9x"), ("decode", 2**32), ("trace", "x", 2)]:
            self.assertEqual(run(*args)[:2], (2, ""))

    def test_a_bomb_is_refused_without_being_expanded(self):
        self.assertEqual(output("decode", 99, text=bomb(2)), "f(P<P<T, T>, P<T, T>>)\n")
        self.assertEqual(
            run("decode", 2**32 - 1, text=bomb(100_000)),
            (1, "", "ksym: line 1: the signature is longer than the limit\n"),
        )

    def test_a_huge_plain_name_is_restored(self):
        name = "f" * COUNT
        self.assertTrue(output("encode", text=" " * COUNT + name + "\t" * COUNT) == name + "\n")
        self.assertTrue(output("decode", COUNT, text=name) == name + "\n")

    def test_huge_signatures_are_restored(self):
        for signature in HUGE:
            symbol = output("encode", text=signature)
            self.assertTrue(output("decode", len(signature), text=symbol) == signature + "\n")


class Tracing(unittest.TestCase):
    def shown(self, symbol, width):
        [line] = listing(["1000"], f"1000 10 T {symbol}\n".encode().decode("latin-1"), width)
        return line.encode("latin-1").decode(errors="replace").removeprefix("0000000000001000  ").removesuffix(" +0x0")

    def test_a_function_holds_only_its_own_addresses(self):
        table = (
            "0000000000002000 0000000000000010 t _K1gFE\n"
            "0000000000001000 0000000000000020 T _K1fFE\n"
            "0000000000001008 0000000000000004 T inner\n"
            "0000000000003000 0000000000000008 D data\n"
            "                 U elsewhere\n"
            "fffffffffffffff0 0000000000000010 T last\n"
        )
        log = "PANIC\n0xfff\n0x1000\n  1009 \n101f\n1020\n0x1021\n2001\n0x3000\nffffffffffffffff\n10000000000001000\n"
        self.assertEqual(output(*trace_command(table, 20), text=log).splitlines(), [
            "PANIC",
            "0000000000000fff  ??",
            "0000000000001000  f() +0x0",
            "0000000000001009  inner +0x1",
            "000000000000101f  f() +0x1f",
            "0000000000001020  f() +0x20 [end]",
            "0000000000001021  ??",
            "0000000000002001  g() +0x1",
            "0000000000003000  ??",
            "ffffffffffffffff  last +0xf",
            "10000000000001000",
        ])

    def test_both_of_two_aliases_are_shown(self):
        self.assertEqual(listing(["1000"], "1000 10 T _K1gFE\n1000 10 T _K1fFE\n", 20), ["0000000000001000  g() = f() +0x0"])

    def test_foreign_and_damaged_names_are_still_shown(self):
        self.assertEqual(self.shown("interrupt_entry", 15), "interrupt_entry")
        self.assertEqual(self.shown("interrupt_entry", 14), "interrupt_e...")
        self.assertEqual(self.shown("_K1fF", 20), "_K1fF (damaged symbol, at byte 5)")
        self.assertEqual(self.shown("_K1fF", 3), "... (damaged symbol, at byte 5)")

    def test_a_plain_name_is_fitted_without_its_suffix_which_always_follows(self):
        self.assertEqual(listing(["0x1004"], "1000 20 t memcpy.part.0\n"), ["0000000000001004  memcpy [clone .part.0] +0x4"])
        self.assertEqual(self.shown("memcpy.part.0", 12), "memcpy [clone .part.0]")
        for width, name in [(60, "handle_page_fault"), (20, "handle_page_fault"), (16, "handle_page_f...")]:
            self.assertEqual(self.shown("handle_page_fault.cold", width), f"{name} [clone .cold]")

    def test_a_plain_name_is_never_called_damaged(self):
        for name in ["_KERNEL_END", "_Kernel", "_Kernel_start", "_K"]:
            self.assertEqual(self.shown(name, 60), name)
            self.assertEqual(self.shown(f"{name}.cold", 60), f"{name} [clone .cold]")

    def test_a_name_that_is_neither_plain_nor_packed_is_shown_whole_with_any_damage(self):
        for name in ["sys$open.cold", "const.cold", "2nd_stage.cold", "memcpy..cold", ".cold"]:
            self.assertEqual(self.shown(name, 60), name)
        self.assertEqual(self.shown("sys$open.cold", 12), "sys$open....")
        self.assertEqual(self.shown("_K5kmainF", 60), "_K5kmainF (damaged symbol, at byte 9)")
        self.assertEqual(self.shown("_KERNEL$END", 60), "_KERNEL$END (damaged symbol, at byte 2)")
        self.assertEqual(self.shown("_KernelE", 60), "_KernelE (reference to a part that isn't complete, at byte 2)")

    def test_a_foreign_name_is_cut_between_characters(self):
        self.assertEqual(self.shown("größe_ändern", 6), "gr...")

    def test_a_foreign_name_keeps_all_the_whole_characters_that_fit(self):
        for name in ["aé中𝛼z" * 2, "𝛼中éa" * 2]:
            lines = [name[:size] + "..." for size in range(len(name))] + [name]
            for width in range(3, len(name.encode()) + 1):
                with self.subTest(name=name, width=width):
                    self.assertEqual(self.shown(name, width), [line for line in lines if len(line.encode()) <= width][-1])

    def test_a_cold_path_is_named_for_its_function(self):
        self.assertEqual(self.shown("_K5kmainFE.cold", 20), "kmain() [clone .cold]")

    def test_a_useless_symbol_file_is_reported(self):
        self.assertEqual(run("trace", FOLDER / "missing.sym", 20)[:2], (1, ""))
        self.assertEqual(run(*trace_command("0000000000001000 T no_size\n"))[:2], (1, ""))

    def test_a_size_of_zero_is_no_size(self):
        self.assertEqual(run(*trace_command("0000000000001000 0000000000000000 T isr\n"))[:2], (1, ""))

    def test_a_symbol_file_is_accepted_just_if_it_can_name_an_address(self):
        for size in ["", "0 ", "0000000000000000 ", "1 ", "0000000000000010 "]:
            for kind in "TtWwAaBbDdRrVU":
                is_function = kind in "TtWw" and "1" in size
                with self.subTest(size=size, kind=kind):
                    self.assertEqual(
                        run(*trace_command(f"1000 {size}{kind} isr\n", 20), text="1000")[:2],
                        (0, "0000000000001000  isr +0x0\n") if is_function else (1, ""),
                    )

    def test_a_symbol_file_that_cannot_be_read_is_reported(self):
        self.assertEqual(run("trace", FOLDER, 20), (1, "", f"ksym: {FOLDER}: Is a directory\n"))

    def test_a_line_of_the_symbol_file_may_end_anywhere(self):
        line = "0x2000 10 T _K1gFE"
        for size in range(len("0x2000 10 T ")):
            table = f"\n\0\n\xff\n1000 10 T _K1fFE\n{line[:size]}"
            self.assertEqual(
                run(*trace_command(table, 20), text="1000\n0x2000\n\n0x\n1000\0\n"),
                (0, "0000000000001000  f() +0x0\n0000000000002000  ??\n\n0x\n1000\0\n", warning(2)),
            )

    def test_a_large_table_keeps_every_function(self):
        numbers = range(2000)
        symbols = output("encode", text="".join(f"f{i}()\n" for i in numbers)).split()
        table = "".join(f"{16 * i:x} 10 T {symbols[i]}\n" for i in numbers)
        self.assertEqual(
            listing([f"{16 * i + 15:x}" for i in numbers], table, 20),
            [f"{16 * i + 15:016x}  f{i}() +0xf" for i in numbers],
        )

    def test_a_bomb_is_folded(self):
        self.assertEqual(self.shown(bomb(100_000), 30), "f(P<P<P<...>, ...>, P<...>>)")
        self.assertLessEqual(len(self.shown(bomb(100_000), 1_000_000)), 1_000_000)

    def test_huge_signatures_are_folded(self):
        for signature in HUGE:
            symbol = output("encode", text=signature).strip()
            for width in [40, len(signature) - 1]:
                line = self.shown(symbol, width)
                self.assertTrue(len(line) <= width and "..." in line)

    def test_symbols_survive_a_real_linker(self):
        signatures = ["mm::alloc(usize) -> *mut u8", "mm::alloc(u32) -> *mut u8", "_x::0<[T; 4]>(&[T; 4])"]
        symbols = output("encode", text="\n".join(signatures)).split()
        source = "".join(f"int {symbol}(void) {{ return {i}; }}\n" for i, symbol in enumerate(symbols))
        table = real_table(source + "int main(void) {}")

        starts = {line.split()[-1]: line.split()[0] for line in table.splitlines()}
        names = dict(zip(symbols, signatures))
        ends = {
            f"{int(start, 16) + int(size, 16):016x}": f", or {names.get(name, name)} +{int(size, 16):#x} [end]"
            for start, size, name in re.findall(r"(\w+) (\w+) [Tt] (\w+)", table)
        }
        self.assertEqual(
            listing([starts[symbol] for symbol in symbols], table, 80),
            [f"{starts[symbol]}  {names[symbol]} +0x0" + ends.get(starts[symbol], "") for symbol in symbols],
        )

    def test_all_the_code_that_an_optimizer_makes_of_a_function_is_named_for_it(self):
        signatures = ["mm::unmap(*mut Page, usize)", "mm::check(*Page, usize) -> u32"]
        unmap, check = output("encode", text="\n".join(signatures)).split()
        source = f"""
            #include <stdlib.h>
            volatile int state;
            static int {check}(int *page, int count) {{ return *page * state + count; }}
            int {unmap}(int *page) {{
              if (state) {{ state = 2; abort(); }}
              return {check}(page, 7) + 1;
            }}
            int main(int count, char **args) {{ return {unmap}(&count); }}
        """
        for flags in ["-O0", "-O2", "-O3", "-Os", "-O2 -flto", "-O2 -fPIC"]:
            table = real_table(source, *flags.split(), "-fno-inline")
            for symbol, signature in zip([unmap, check], signatures):
                starts = [line.split()[0] for line in table.splitlines() if symbol in line]
                self.assertTrue(starts)
                for address in starts:
                    with self.subTest(flags=flags, address=address):
                        self.assertIn(f"  {signature} ", output(*trace_command(table, 80), text=address))

    def test_any_clone_is_shown_as_its_function_and_then_its_suffix(self):
        words = [".cold", ".isra", ".lto_priv", ".__uniq", ".0", ".8812345", ".E"]
        for suffix in words + [first + second for first in words for second in words]:
            symbol = "_K4swap3Vec1TG_dLCE" + suffix
            self.assertEqual(self.shown(symbol, 18), f"swap(Vec<T>, ...) [clone {suffix}]")
            self.assertEqual(output("decode", 20, text=symbol), f"swap(Vec<T>, Vec<T>) [clone {suffix}]\n")

    def test_a_suffix_hides_no_damage(self):
        for rest in [".", "...", "..cold", ".cold.", ".cold x", ".\x1b", "cold", "cold.0"]:
            self.assertEqual(self.shown(f"_K1fFE{rest}", 20), f"_K1fFE{rest} (damaged symbol, at byte 5)")
            self.assertEqual(run("decode", 20, text=f"_K1fFE{rest}")[:2], (1, ""))
        self.assertEqual(self.shown("_K1fF.cold", 20), "_K1fF.cold (damaged symbol, at byte 5)")
        self.assertEqual(self.shown("memcpy.cold", 20), "memcpy [clone .cold]")


class LiveInput(unittest.TestCase):
    """A kernel that has crashed just hangs, so its log stays open until someone kills the pipeline."""

    # Each way that a line can come out, as the command, its input and its output.
    TRACE = ["trace", TOP / "demo/kernel.sym", "60"]
    LINES = [
        (["encode"], b"f()\n", b"_K1fFE\n"),
        (["decode", "9"], b"_K1fFE\n", b"f()\n"),
        (["filter", "9"], b"in _K1fFE\r\n", b"in f()\r\n"),
        (TRACE, b"PANIC\n", b"PANIC\n"),
        (TRACE, b"ffffffff80100040\n", b"ffffffff80100040  kmain(&BootInfo) +0x0, or isr_common +0x40 [end]\n"),
        (TRACE, b"RIP: ffffffff80100012\n", b"RIP: ffffffff80100012\n  ffffffff80100012  isr_common +0x12\n"),
    ]

    def test_each_line_comes_out_before_the_input_ends(self):
        for args, line, shown in self.LINES:
            with self.subTest(line), start(*args) as ksym:
                ksym.stdin.write(line)
                for expected in shown.splitlines(keepends=True):
                    self.assertTrue(select.select([ksym.stdout], [], [], 10)[0], "nothing came out")
                    self.assertEqual(ksym.stdout.readline(), expected)

    def test_a_full_disk_is_reported_before_the_input_ends(self):
        for args, line, _ in self.LINES:
            with self.subTest(line), open("/dev/full", "wb") as full, start(*args, stdout=full) as ksym:
                ksym.stdin.write(line)
                self.assertEqual(ksym.wait(10), 1)
                self.assertEqual(ksym.stderr.read(), b"ksym: standard output: No space left on device\n")


def readme_code(language):
    """Returns all of README.md's blocks in that language, as one."""
    return "".join(rest.split("```")[0] for rest in (TOP / "README.md").read_text().split(f"```{language}\n")[1:])


class Readme(unittest.TestCase):
    def test_the_session_is_as_shown(self):
        for example in readme_code("console").split("$ ")[1:]:
            command, shown = example.split("\n", 1)
            command = command.replace("out/ksym", '"$KSYM"')
            self.assertEqual(subprocess.check_output(command, shell=True, cwd=TOP, text=True), shown)

    def test_the_c_example_prints_what_its_comment_says(self):
        source = readme_code("c")
        comment = source.split("// ")[1].splitlines(keepends=True)[0]
        build_with_library(source)
        self.assertEqual(run_program(), (0, comment, ""))

    def test_assembly_gets_a_name_just_if_it_is_given_a_size_as_shown(self):
        sized = readme_code("asm")
        for source, shown in [(sized, "isr_common +0x1"), (sized.split(".size")[0], "??")]:
            table = real_table(source + "\n", "-c", suffix=".s") + "1000 10 T other\n"
            self.assertEqual(listing(["0x1"], table, 20), [f"0000000000000001  {shown}"])

    def test_running_out_of_memory_aborts_unless_it_is_inside_try(self):
        build_with_library((TOP / "hosts/c/tests/out_of_memory.c").read_text())
        for args, status, out in [
            (["starved"], 0, "carried on\n"),
            (["capped", bomb(24)], 0, "carried on\n"),
            (["unguarded"], -signal.SIGABRT, ""),
        ]:
            done = run_program(*args)
            self.assertEqual(done[:2], (status, out), done)

    def test_the_filter_stops_at_its_limit_without_building_the_rest(self):
        build_with_library((TOP / "hosts/c/tests/out_of_memory.c").read_text())
        scopes = "_K20000" + "m" * 20_000 + "_aN" + "aN" * 9_999  # These come to a little over 200 MB.
        for name, text, width in [
            ("many symbols", " ".join([bomb(40)] * 400), 100_000),
            ("a whole signature", bomb(28), 2**32 - 1),
            ("many levels", bomb(40), 2**32 - 1),
            ("a part of a level", array_bomb(29).removesuffix("CE") + f"_{numeral(30)}LCE", 2**32 - 1),
            ("all the scopes", scopes + "1fNaCE", 10_001 * 20_002 + 4),
            ("the inner scopes", scopes + "1fNaCE", 100_000_000),
        ]:
            with self.subTest(name):
                done = run_program("limited", text, str(width))
                self.assertEqual(done[:2], (0, "carried on\n"), done)
