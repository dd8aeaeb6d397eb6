"""Checks which lines of a symbol file `ksym trace` uses, and which it warns of."""
import os
import random
import re
import select
import unittest

from harness import FOLDER, SYMBOL_FILE, real_table, run, start, trace_command

START = "1000 20 T start\n"


def trace(table, log=""):
    return run(*trace_command(table), text=log)


def warning(line):
    return f"ksym: {SYMBOL_FILE}: line {line}: warning: not a whole line of `nm -S`, so names may be missing or wrong\n"


def is_sound(line):
    """A slow model, from README.md's words. The line has its ending, if there's one."""
    number = "(0[xX])?0*[0-9a-fA-F]{1,16}"
    text = line.removesuffix("\n").removesuffix("\r")
    has_form = re.fullmatch(f" *(({number} +){{0,2}}[A-Za-z?] +[^ ].*)?", text)
    return line.endswith("\n") and "\t" not in line and bool(has_form)


def drawn_line(draw):
    """Returns a line of a symbol file, or something that is nearly one."""
    numbers = ["1000", "20", "0", "b", "D", "0x1F", "f" * 16, "0" * 20 + "1"] * 4 + ["1" + "0" * 16, "0x", "2?", "-1", "g0"]
    types = [*"TtWUbD?z"] * 3 + ["TT", "7", "_", "\xe9", "\0", ""]
    names = ["f", "a", "20", "T", "max<a, b>", "\xff", "\0", "f\r"] * 2 + ["", "\r", "f\tg", "f\0\t"]
    fields = [*draw.choices(numbers, k=draw.choice([0, 1, 2, 2, 2, 3])), draw.choice(types), draw.choice(names)]
    gaps = [" "] * 30 + ["   "] * 5 + ["\t", ""]
    text = draw.choice(["", draw.choice(gaps)]) + "".join(field + draw.choice(gaps) for field in fields[:-1]) + fields[-1]
    return draw.choice([text] * 9 + [text[:draw.randrange(len(text) + 1)]]) + draw.choice(["\n", "\r\n"])


class Reading(unittest.TestCase):
    def test_a_symbol_file_is_accepted_just_if_it_can_name_an_address(self):
        for size in ["", "0 ", "0000000000000000 ", "1 ", "0000000000000010 "]:
            for kind in "TtWwAaBbDdRrVU":
                is_function = kind in "TtWw" and "1" in size
                with self.subTest(size=size, kind=kind):
                    self.assertEqual(
                        run(*trace_command(f"1000 {size}{kind} isr\n", 20), text="1000")[:2],
                        (0, "0000000000001000  isr +0x0\n") if is_function else (1, ""),
                    )

    def test_the_file_may_be_a_pipe(self):
        reader, writer = os.pipe()
        self.addCleanup(os.close, reader)
        with open(writer, "w") as pipe:
            pipe.write("1000 20 T _K5kmainFE\n")
        self.assertEqual(
            run("trace", f"/dev/fd/{reader}", 60, text="0x1004", pass_fds=[reader]),
            (0, "0000000000001004  kmain() +0x4\n", ""),
        )

    def test_a_missing_file_is_reported(self):
        self.assertEqual(run("trace", "missing.sym", 60, cwd=FOLDER), (1, "", "ksym: missing.sym: No such file or directory\n"))

    def test_a_symbol_file_that_cannot_be_read_is_reported(self):
        self.assertEqual(run("trace", FOLDER, 20), (1, "", f"ksym: {FOLDER}: Is a directory\n"))

    def test_a_line_may_have_spaces_first_prefixed_numbers_and_crlf(self):
        self.assertEqual(
            trace("  0x1000 0X20 t _K5kmainFE.cold\r\n1000 20 w boot\r\n", "0x1004"),
            (0, "0000000000001004  kmain() [clone .cold] = boot +0x4\n", ""),
        )

    def test_a_line_is_used_with_tabs_after_its_numbers_but_not_with_one_after_its_type(self):
        self.assertEqual(
            trace("1000\t20\tT start\n1040 20 T\tlost\n", "0x1004\n0x1044"),
            (0, "0000000000001004  start +0x4\n0000000000001044  ??\n", warning(1)),
        )

    def test_a_number_may_look_like_a_type(self):
        self.assertEqual(trace("a b T f\n", "0xc"), (0, "000000000000000c  f +0x2\n", ""))

    def test_a_line_of_the_symbol_file_may_end_anywhere(self):
        line = "0x2000 10 T _K1gFE"
        for size in range(len("0x2000 10 T ")):
            table = f"\n\0\n\xff\n1000 10 T _K1fFE\n{line[:size]}"
            self.assertEqual(
                run(*trace_command(table, 20), text="1000\n0x2000\n\n0x\n1000\0\n"),
                (0, "0000000000001000  f() +0x0\n0000000000002000  ??\n\n0x\n1000\0\n", warning(2)),
            )


class Warnings(unittest.TestCase):
    def test_the_first_unsound_line_is_reported_and_the_file_is_still_used(self):
        for rest, shown in [
            ("1020 2? T kmain\n", "??"),
            ("1020 20\tT\tkmain\n1040 20 T\n", "??"),
            ("1080 20 T memc", "memc +0x4"),
            ("1020 2? T kmain\n1080\t20 T memcpy\n", "memcpy +0x4"),
        ]:
            self.assertEqual(trace(START + rest, "0x1084"), (0, f"0000000000001084  {shown}\n", warning(2)))

    def test_the_warning_comes_before_the_log_is_read(self):
        with start(*trace_command(START + "1020 2? T kmain\n")) as ksym:
            self.assertTrue(select.select([ksym.stderr], [], [], 10)[0], "nothing came out")
            self.assertEqual(ksym.stderr.readline().decode(), warning(2))

    def test_a_file_with_no_functions_is_warned_of_and_still_refused(self):
        refusal = f"ksym: {SYMBOL_FILE}: no functions with sizes, as `nm -S` lists them\n"
        self.assertEqual(trace("1000 2? T start\n"), (1, "", warning(1) + refusal))

    def test_a_sound_file_gives_no_warning(self):
        table = "1000 20 T start\r\n\n    U puts\n2000 B __bss_start\n3000 8 D ticks\n4000 8 t max<a, b>\n"
        self.assertEqual(trace(table), (0, "", ""))

    def test_what_nm_prints_gives_no_warning(self):
        source = '#include <stdio.h>\nint ticks = 1, a; int main(void) { puts("up"); }'
        self.assertEqual(trace(real_table(source)), (0, "", ""))

    def test_any_file_is_warned_of_at_the_first_line_that_the_model_refuses(self):
        draw = random.Random(8)
        for _ in range(300):
            lines = [START]
            while is_sound(lines[-1]):
                lines.append(drawn_line(draw))
            table = "".join(lines) + drawn_line(draw)
            self.assertEqual(trace(table), (0, "", warning(len(lines))), table)

    def test_a_file_that_is_cut_is_warned_of_unless_that_is_between_lines(self):
        rest = "1020 20 T kmain\r\n  U puts\n\r\n"
        for size in range(len(rest) + 1):
            table = START + rest[:size]
            expected = "" if table.endswith("\n") else warning(table.count("\n") + 1)
            self.assertEqual(trace(table), (0, "", expected), table)
