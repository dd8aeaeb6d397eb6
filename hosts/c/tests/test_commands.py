"""Checks what the four commands have in common: their arguments, their input and their output."""
import os
import select
import unittest

from harness import TOP, run, start


class Usage(unittest.TestCase):
    def test_bad_usage(self):
        for args in [(), ("decode",), ("decode", -1), ("decode", "9x"), ("decode", 2**32), ("trace", "x", 2)]:
            self.assertEqual(run(*args)[:2], (2, ""))

    def test_bad_usage_of_the_filter(self):
        for args in [(), (2,), (-1,), ("9x",), (2**32,), ("--keep",), ("--keep", 2), (60, "--keep"), ("-k", 60), (9, 9)]:
            self.assertEqual(run("filter", *args, text="_K1fFE\n")[:2], (2, ""))


class Streams(unittest.TestCase):
    def test_a_closed_pipe_is_a_failed_write_to_the_filter(self):
        reader, writer = os.pipe()
        os.close(reader)
        with open(writer, "wb") as closed:
            self.assertEqual(run("filter", 60, text="_K1fFE", stdout=closed), (1, "", "ksym: standard output: Broken pipe\n"))


class LiveInput(unittest.TestCase):
    """A kernel that has crashed just hangs, so its log stays open until someone kills the pipeline."""

    # Each way that a line can come out, as the command, its input and its output.
    TRACE = ["trace", TOP / "demo/kernel.sym", "60"]
    LINES = [
        (["encode"], b"f()\n", b"_K1fFE\n"),
        (["decode", "9"], b"_K1fFE\n", b"f()\n"),
        (["filter", "9"], b"in _K1fFE\r\n", b"in f()\r\n"),
        (TRACE, b"PANIC\n", b"PANIC\n"),
        (TRACE, b"ffffffff80100040\n", b"ffffffff80100040  kmain(&BootInfo) +0x0, or isr_common +0x40 [end]\n"),
        (TRACE, b"RIP: ffffffff80100012\n", b"RIP: ffffffff80100012\n  ffffffff80100012  isr_common +0x12\n"),
    ]

    def test_each_line_comes_out_before_the_input_ends(self):
        for args, line, shown in self.LINES:
            with self.subTest(line), start(*args) as ksym:
                ksym.stdin.write(line)
                for expected in shown.splitlines(keepends=True):
                    self.assertTrue(select.select([ksym.stdout], [], [], 10)[0], "nothing came out")
                    self.assertEqual(ksym.stdout.readline(), expected)

    def test_a_full_disk_is_reported_before_the_input_ends(self):
        for args, line, _ in self.LINES:
            with self.subTest(line), open("/dev/full", "wb") as full, start(*args, stdout=full) as ksym:
                ksym.stdin.write(line)
                self.assertEqual(ksym.wait(10), 1)
                self.assertEqual(ksym.stderr.read(), b"ksym: standard output: No space left on device\n")
