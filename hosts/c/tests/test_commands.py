"""Checks what the four commands have in common: their arguments, their input and their output."""
import os
import select
import signal
import unittest

from harness import FOLDER, TOP, output, run, start, trace_command

TABLE = "1000 20 T _K5kmainFE\n"


def four_commands():
    return [["encode"], ["decode", 60], trace_command(TABLE), ["filter", 60]]


def closed_pipe():
    """Returns the writing end of a pipe whose reader has closed it."""
    reader, writer = os.pipe()
    os.close(reader)
    return open(writer, "wb")


class Usage(unittest.TestCase):
    def test_bad_usage(self):
        for args in [(), ("decode",), ("decode", -1), ("decode", "9x"), ("decode", 2**32), ("trace", "x", 2)]:
            self.assertEqual(run(*args)[:2], (2, ""))

    def test_bad_usage_of_the_filter(self):
        for args in [(), (2,), (-1,), ("9x",), (2**32,), ("--keep",), ("--keep", 2), (60, "--keep"), ("-k", 60), (9, 9)]:
            self.assertEqual(run("filter", *args, text="_K1fFE\n")[:2], (2, ""))


class Streams(unittest.TestCase):
    def test_empty_input_gives_nothing(self):
        for args in four_commands():
            self.assertEqual(run(*args), (0, "", ""), args)

    def test_input_that_cannot_be_read_is_reported(self):
        folder = os.open(FOLDER, os.O_RDONLY)
        self.addCleanup(os.close, folder)
        for args in four_commands():
            self.assertEqual(run(*args, stdin=folder), (1, "", "ksym: standard input: Is a directory\n"), args)

    def test_trace_drops_one_cr_from_the_end_of_a_line_and_adds_a_missing_lf(self):
        self.assertEqual(
            output(*trace_command(TABLE), text="boot\r\n0x1004\r\na\rb\r\r\nlast\r"),
            "boot\n0000000000001004  kmain() +0x4\na\rb\r\nlast\n",
        )

    def test_a_closed_pipe_ends_any_command_but_the_filter_by_its_signal(self):
        for args in [["encode"], ["decode", 60], trace_command(TABLE)]:
            with closed_pipe() as closed:
                self.assertEqual(run(*args, text="boot\n", stdout=closed), (-signal.SIGPIPE, "", ""), args)

    def test_a_closed_pipe_is_a_failed_write_to_the_filter(self):
        with closed_pipe() as closed:
            self.assertEqual(run("filter", 60, text="_K1fFE", stdout=closed), (1, "", "ksym: standard output: Broken pipe\n"))


class LiveInput(unittest.TestCase):
    """A kernel that has crashed just hangs, so its log stays open until someone kills the pipeline."""

    # Each way that a line can come out, as the command, its input and its output.
    TRACE = ["trace", TOP / "demo/kernel.sym", "60"]
    LINES = [
        (["encode"], b"f()\n", b"_K1fFE\n"),
        (["decode", "9"], b"_K1fFE\n", b"f()\n"),
        (["filter", "9"], b"in _K1fFE\r\n", b"in f()\r\n"),
        (TRACE, b"PANIC\n", b"PANIC\n"),
        (TRACE, b"ffffffff80100040\n", b"ffffffff80100040  kmain(&BootInfo) +0x0, or isr_common +0x40 [end]\n"),
        (TRACE, b"RIP: ffffffff80100012\n", b"RIP: ffffffff80100012\n  ffffffff80100012  isr_common +0x12\n"),
    ]

    def test_each_line_comes_out_before_the_input_ends(self):
        for args, line, shown in self.LINES:
            with self.subTest(line), start(*args) as ksym:
                ksym.stdin.write(line)
                for expected in shown.splitlines(keepends=True):
                    self.assertTrue(select.select([ksym.stdout], [], [], 10)[0], "nothing came out")
                    self.assertEqual(ksym.stdout.readline(), expected)

    def test_a_full_disk_is_reported_before_the_input_ends(self):
        for args, line, _ in self.LINES:
            with self.subTest(line), open("/dev/full", "wb") as full, start(*args, stdout=full) as ksym:
                ksym.stdin.write(line)
                self.assertEqual(ksym.wait(10), 1)
                self.assertEqual(ksym.stderr.read(), b"ksym: standard output: No space left on device\n")
