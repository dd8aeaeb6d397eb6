"""Sends signals to `ksym trace` and `ksym filter`, through Linux's pipes and /proc. test/interrupts.sh runs this."""
import fcntl
import itertools
import os
import pathlib
import signal
import subprocess
import tempfile
import termios
import time
import unittest

SIGNALS = [signal.SIGINT, signal.SIGTERM]


def is_asleep(ksym):
    return pathlib.Path(f"/proc/{ksym.pid}/stat").read_text().split()[2] == "S"


def has_read_everything(ksym):
    return not any(fcntl.ioctl(ksym.stdin, termios.FIONREAD, bytes(4)))


class Interrupts(unittest.TestCase):
    def setUp(self):
        table = self.enterContext(tempfile.NamedTemporaryFile("w"))
        table.write("1080 20 T start\n")
        table.flush()
        self.trace, self.filter = ["trace", table.name, "60"], ["filter", "60"]

    def start(self, args, stdin=subprocess.PIPE, stdout=subprocess.PIPE, action=signal.SIG_DFL):
        """The action is the one that ksym inherits for both signals."""
        ksym = self.enterContext(subprocess.Popen(
            [os.environ["KSYM"], *args], bufsize=0, stdin=stdin, stdout=stdout, stderr=subprocess.PIPE,
            preexec_fn=lambda: [signal.signal(number, action) for number in SIGNALS],
        ))
        self.addCleanup(ksym.kill)
        return ksym

    def wait_until(self, is_done):
        deadline = time.monotonic() + 10
        while not is_done():
            self.assertLess(time.monotonic(), deadline)
            time.sleep(0.001)

    def give(self, ksym, *pieces):
        """Returns once ksym has read each piece by itself, and is waiting for more."""
        for piece in pieces:
            ksym.stdin.write(piece)
            self.wait_until(lambda: has_read_everything(ksym) and is_asleep(ksym))

    def ending(self, ksym):
        """Returns the status, output and errors of a ksym that ends with its input still open."""
        return ksym.wait(10), ksym.stdout.read(), ksym.stderr.read()

    def test_the_last_words_are_shown_and_then_the_signal_ends_it(self):
        for number, (args, log, shown) in itertools.product(SIGNALS, [
            (self.trace, b"boot ok\nPANIC at 0x1084", b"boot ok\nPANIC at 0x1084\n  0000000000001084  start +0x4\n"),
            (self.filter, b"PANIC in _K5kmainFE", b"PANIC in kmain()"),
            (self.trace, b"boot ok\n", b"boot ok\n"),
            (self.filter, b"boot ok\n", b"boot ok\n"),
        ]):
            with self.subTest(number=number, log=log):
                ksym = self.start(args)
                self.give(ksym, log)
                ksym.send_signal(number)
                self.assertEqual(self.ending(ksym), (-number, shown, b""))

    def test_a_pause_changes_nothing(self):
        ksym = self.start(self.trace)
        self.give(ksym, b"0x10")
        time.sleep(1)
        self.assertEqual(ksym.communicate(b"84\n", 10), (b"0000000000001084  start +0x4\n", b""))

    def test_a_command_is_stopped_promptly_though_its_input_never_pauses(self):
        for number, args in itertools.product(SIGNALS, [self.trace, self.filter]):
            with self.subTest(number=number, args=args):
                with subprocess.Popen(["yes", "0x1084 _K1fFE"], stdout=subprocess.PIPE) as flood:
                    ksym = self.start(args, flood.stdout, subprocess.DEVNULL)
                    time.sleep(0.1)
                    ksym.send_signal(number)
                    self.assertEqual(ksym.wait(1), -number)
