"""Checks which lines and addresses of a crash log `ksym trace` names, and for which functions."""
import pathlib
import subprocess
import tempfile
import unittest

from test_ksym import output

KERNEL = """\
1000 20 T _K2mm3oomN5usizeCE
1020 10 T _K5sched4idleNFE
1040 8 t _K5kmainFE.cold
ffffffffffffff00 100 T top
"""


def listing(log, table=KERNEL, width=60):
    """Takes and returns a list of lines."""
    with tempfile.NamedTemporaryFile("w") as file:
        file.write(table)
        file.flush()
        return output("trace", file.name, width, text="".join(line + "\n" for line in log)).split("\n")[:-1]


class LastCalls(unittest.TestCase):
    def test_both_readings_are_shown_and_each_gets_the_whole_width(self):
        self.assertEqual(listing(["0x1020"]), ["0000000000001020  sched::idle() +0x0, or mm::oom(usize) +0x20 [end]"])
        self.assertEqual(
            listing(["0x1020"], width=12),
            ["0000000000001020  ...::idle() +0x0, or mm::oom(...) +0x20 [end]"],
        )

    def test_a_function_ends_at_one_address_without_wrapping_around(self):
        self.assertEqual(listing(["0x1030", "0x1031", "0x1048", "0x0"]), [
            "0000000000001030  sched::idle() +0x10 [end]",
            "0000000000001031  ??",
            "0000000000001048  kmain() [clone .cold] +0x8 [end]",
            "0000000000000000  ??",
        ])

    def test_the_smallest_and_then_the_first_that_ends_there_is_shown(self):
        self.assertEqual(
            listing(["0x1020"], KERNEL + "1018 8 t tail\n1018 8 t alias\n"),
            ["0000000000001020  sched::idle() +0x0, or tail +0x8 [end]"],
        )

    def test_each_name_has_its_own_note(self):
        self.assertEqual(
            listing(["0x1010"], "1000 10 T _K1fF\n1010 10 T _K1gFE.cold\n"),
            ["0000000000001010  g() [clone .cold] +0x0, or _K1fF (damaged symbol, at byte 5) +0x10 [end]"],
        )

    def test_a_real_return_address_names_the_function_that_called_panic(self):
        source = r"""
            #include <stdio.h>
            #include <stdlib.h>
            _Noreturn void panic(void) { printf("%p", __builtin_return_address(0)); exit(0); }
            void _K2mm3oomN5usizeCE(size_t size) { panic(); }
            void _K5sched4idleNFE(void) {}
            int main(int count, char **args) { _K2mm3oomN5usizeCE(count); }
        """
        for level in ["-O0", "-Os", "-O2"]:
            with self.subTest(level), tempfile.TemporaryDirectory() as folder:
                program = pathlib.Path(folder) / "kernel"
                command = ["cc", level, "-fno-inline", "-no-pie", "-xc", "-", "-o", program]
                subprocess.run(command, input=source, text=True, check=True)
                table = subprocess.check_output(["nm", "-S", program], text=True)
                [line] = listing([subprocess.check_output(program, text=True)], table)
                self.assertIn(" mm::oom(usize) ", line)
