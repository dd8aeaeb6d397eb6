"""Sends signals to ksym, through Linux's pipes and /proc. test/interrupts.sh runs this."""
import fcntl
import itertools
import os
import pathlib
import random
import signal
import subprocess
import termios
import time
import unittest

from harness import output, start, trace_command
from hostile import bomb

SIGNALS = [signal.SIGINT, signal.SIGTERM]


def is_asleep(ksym):
    return pathlib.Path(f"/proc/{ksym.pid}/stat").read_text().split()[2] == "S"


def has_read_everything(ksym):
    return not any(fcntl.ioctl(ksym.stdin, termios.FIONREAD, bytes(4)))


class Interrupts(unittest.TestCase):
    def setUp(self):
        self.trace, self.filter = trace_command("1080 20 T _Kernel_start\n"), ["filter", "60"]

    def start(self, args, action=signal.SIG_DFL, **streams):
        """The action is the one that ksym inherits for both signals."""
        ksym = start(*args, preexec_fn=lambda: [signal.signal(number, action) for number in SIGNALS], **streams)
        self.enterContext(ksym)
        self.addCleanup(ksym.kill)
        return ksym

    def wait_until(self, is_done):
        deadline = time.monotonic() + 10
        while not is_done():
            self.assertLess(time.monotonic(), deadline)
            time.sleep(0.001)

    def give(self, ksym, *pieces):
        """Returns once ksym has read each piece by itself, and is waiting for more."""
        for piece in pieces:
            ksym.stdin.write(piece)
            self.wait_until(lambda: has_read_everything(ksym) and is_asleep(ksym))

    def ending(self, ksym):
        """Returns the status, output and errors of a ksym that ends with its input still open."""
        return ksym.wait(10), ksym.stdout.read(), ksym.stderr.read()

    def test_the_last_words_are_shown_and_then_the_signal_ends_it(self):
        for number, (args, log, shown) in itertools.product(SIGNALS, [
            (self.trace, b"boot ok\nPANIC at 0x1084", b"boot ok\nPANIC at 0x1084\n  0000000000001084  _Kernel_start +0x4\n"),
            (self.filter, b"PANIC in _K5kmainFE", b"PANIC in kmain()"),
            (self.trace, b"boot ok\n", b"boot ok\n"),
            (self.filter, b"boot ok\n", b"boot ok\n"),
        ]):
            with self.subTest(number=number, log=log):
                ksym = self.start(args)
                self.give(ksym, log)
                ksym.send_signal(number)
                self.assertEqual(self.ending(ksym), (-number, shown, b""))

    def test_encode_and_decode_are_ended_without_answering_an_unfinished_line(self):
        for number, (args, text, shown) in itertools.product(SIGNALS, [
            (["encode"], b"f()\nf()", b"_K1fFE\n"),
            (["decode", "60"], b"_K1fFE\n_K1fFE", b"f()\n"),
        ]):
            with self.subTest(number=number, args=args):
                ksym = self.start(args)
                self.give(ksym, text)
                ksym.send_signal(number)
                self.assertEqual(self.ending(ksym), (-number, shown, b""))

    def test_a_pause_changes_nothing(self):
        ksym = self.start(self.trace)
        self.give(ksym, b"0x10")
        time.sleep(1)
        self.assertEqual(ksym.communicate(b"84\n", 10), (b"0000000000001084  _Kernel_start +0x4\n", b""))

    def test_a_command_is_stopped_promptly_though_its_input_never_pauses(self):
        for number, args in itertools.product(SIGNALS, [self.trace, self.filter]):
            with self.subTest(number=number, args=args):
                with subprocess.Popen(["yes", "0x1084 _K1fFE"], stdout=subprocess.PIPE) as flood:
                    ksym = self.start(args, stdin=flood.stdout, stdout=subprocess.DEVNULL)
                    time.sleep(0.1)
                    ksym.send_signal(number)
                    self.assertEqual(ksym.wait(1), -number)

    def test_an_interrupted_log_gives_just_what_it_would_if_it_ended_there(self):
        draw = random.Random(6)
        words = [b"0x1084", b"0x10", b"84", b"_K5kmain", b"FE", b".cold", b"\x1b[1", b"m", b" ", b"\r", b"\n", b"\0", b"\xff"]
        runs = []
        for _ in range(100):
            args, number = draw.choice([self.trace, self.filter, ["filter", "--keep", "5"]]), draw.choice(SIGNALS)
            pieces = [b"".join(draw.choices(words, k=draw.randrange(6))) for _ in range(draw.randrange(1, 5))]
            ksym = self.start(args)
            self.give(ksym, *pieces)
            # `timeout` sends its signal twice, and Ctrl-C also ends the program that writes the log.
            for _ in range(draw.choice([1, 2])):
                ksym.send_signal(number)
            if draw.choice([False, True]):
                ksym.stdin.close()
            runs.append((ksym, args, number, b"".join(pieces).decode("latin-1")))

        for ksym, args, number, log in runs:
            self.assertEqual(self.ending(ksym), (-number, output(*args, text=log).encode("latin-1"), b""), (args, log))

    def test_nothing_is_lost_if_more_input_comes_with_the_signal(self):
        ksym = self.start(self.filter)
        self.give(ksym, b"PANIC in _K5kmainFE")
        ksym.send_signal(signal.SIGSTOP)
        os.waitpid(ksym.pid, os.WUNTRACED)
        ksym.stdin.write(b" emulator: terminating")
        ksym.send_signal(signal.SIGINT)
        ksym.send_signal(signal.SIGCONT)
        self.assertEqual(self.ending(ksym), (-signal.SIGINT, b"PANIC in kmain()", b""))

    def test_nothing_is_lost_if_the_output_is_read_slowly(self):
        for args, shown in [(self.trace, b"x" * 2**20 + b"\n"), (self.filter, b"x" * 2**20)]:
            ksym = self.start(args)
            self.give(ksym, b"x" * 2**20)
            ksym.send_signal(signal.SIGINT)
            time.sleep(1)
            self.assertTrue(ksym.stdout.read() == shown)
            self.assertEqual(ksym.wait(10), -signal.SIGINT)

    def test_last_words_that_cannot_be_written_are_reported_and_the_signal_still_ends_it(self):
        for args in [self.trace, self.filter]:
            ksym = self.start(args)
            self.give(ksym, b"PANIC")
            ksym.stdout.close()
            ksym.send_signal(signal.SIGINT)
            self.assertEqual((ksym.wait(10), ksym.stderr.read()), (-signal.SIGINT, b"ksym: standard output: Broken pipe\n"))

    def test_a_command_is_stopped_promptly_though_nobody_reads_its_output(self):
        usual = signal.pthread_sigmask(signal.SIG_BLOCK, [signal.SIGALRM])  # ksym inherits this.
        self.addCleanup(signal.pthread_sigmask, signal.SIG_SETMASK, usual)
        for args, (ending, signals) in itertools.product([self.trace, self.filter], [(b"\n", 1), (b"", 2)]):
            with self.subTest(args=args, ending=ending):
                ksym = self.start(args)
                self.give(ksym, b"x" * 2**20 + ending)
                for _ in range(signals):
                    time.sleep(0.2)
                    ksym.send_signal(signal.SIGTERM)
                self.assertEqual(ksym.wait(1), -signal.SIGTERM)

    def test_a_command_is_stopped_promptly_inside_the_library(self):
        ksym = self.start(["filter", str(2**32 - 1)], stdout=subprocess.DEVNULL)
        ksym.stdin.write(f"{bomb(28)}\n".encode())
        self.wait_until(lambda: has_read_everything(ksym))
        ksym.send_signal(signal.SIGINT)
        self.assertEqual(ksym.wait(1), -signal.SIGINT)

    def test_a_command_is_stopped_promptly_though_its_line_never_ends_or_pauses(self):
        # ksym reads faster than this writes, so the signal finds it waiting, with a line that would take seconds.
        ksym = self.start(["filter", "100000"], stdout=subprocess.DEVNULL)
        piece = f"{bomb(40)} ".encode() * 100
        self.give(ksym, *[piece] * 100)
        ksym.send_signal(signal.SIGINT)
        deadline = time.monotonic() + 1
        with self.assertRaises(BrokenPipeError):
            while time.monotonic() < deadline:
                ksym.stdin.write(piece)
                time.sleep(0.001)
        self.assertEqual(ksym.wait(10), -signal.SIGINT)

    def test_a_signal_that_was_ignored_stays_ignored(self):
        ksym = self.start(self.trace, action=signal.SIG_IGN)
        self.give(ksym, b"0x10")
        for number in SIGNALS:
            ksym.send_signal(number)
        self.assertEqual(ksym.communicate(b"84\n", 10), (b"0000000000001084  _Kernel_start +0x4\n", b""))
        self.assertEqual(ksym.returncode, 0)
