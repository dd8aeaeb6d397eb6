"""Checks `ksym filter`. The rules for finding symbols are the library's, and src/filter.tests has their cases."""
import random
import re
import unittest

from harness import cc, output, run
from hostile import HUGE, array_bomb, bomb

SIGNATURES = {"_K1fFE": "f()", "_K4swap3Vec1TG_dLCE": "swap(Vec<T>, ...)", "_K6__K1fFEFE": "_K1fFE()"}


def model(text, keep):
    """Filters the whole of a text at once, at width 18, if its only symbols are those above."""

    def replaced(found):
        if not found["symbol"]:
            return found[0]
        clone = f" [clone {found['suffix']}]" if found["suffix"] else ""
        return SIGNATURES[found["symbol"]] + clone + (f" {{{found[0]}}}" if keep else "")

    symbol = rf"(?P<symbol>{'|'.join(SIGNATURES)})\b(?P<suffix>(\.\w+)*)"
    return re.sub(rf"\x1b\[[0-9;]*[A-Za-z]|{symbol}|\w+", replaced, text, flags=re.ASCII)


class Filtering(unittest.TestCase):
    def test_line_endings_and_other_bytes_are_left_alone(self):
        self.assertEqual(output("filter", 60, text="\xff_K1fFE\0\r\n_K1fFE"), "\xfff()\0\r\nf()")
        for text in ["", "\n", "\r", "\n\r\n\r\r\n\0"]:
            self.assertEqual(output("filter", 3, text=text), text)

    def test_symbols_can_be_kept(self):
        self.assertEqual(
            output("filter", "--keep", 18, text="at _K5kmainFE.cold, _K4swap3Vec1TG_dLCE\n"),
            "at kmain() [clone .cold] {_K5kmainFE.cold}, swap(Vec<T>, ...) {_K4swap3Vec1TG_dLCE}\n",
        )

    def test_plain_names_are_left_alone(self):
        self.assertEqual(
            output("filter", "--keep", 5, text="isr_common in boot.o calls _K1fFE"),
            "isr_common in boot.o calls f() {_K1fFE}",
        )

    def test_the_output_is_as_if_the_whole_input_were_filtered_at_once(self):
        draw = random.Random(5)
        pieces = [*SIGNATURES, "\x1b[", "\x1b[01;31m", "cold", *"...  \n\n\r\0\xff\x1b[;1m_"]
        text = "".join(draw.choices(pieces, k=200_000))
        self.assertTrue(output("filter", 18, text=text) == model(text, keep=False))
        self.assertTrue(output("filter", "--keep", 18, text=text) == model(text, keep=True))

    def test_a_symbol_is_replaced_however_long_its_signature_is(self):
        self.assertEqual(output("filter", 30, text=f"<{bomb(100_000)}>"), "<f(P<P<P<...>, ...>, P<...>>)>")
        text = "\n".join(HUGE) + "\n"
        self.assertTrue(output("filter", 2**32 - 1, text=output("encode", text=text)) == text)

    def test_a_line_that_is_too_long_stops_the_run(self):
        # The signature has 2**32 - 1 bytes, so it's the space that takes the line past the limit.
        self.assertEqual(
            run("filter", 2**32 - 1, text=f"_K1fFE\n {array_bomb(29, 'Page')}\n_K1gFE\n"),
            (1, "f()\n", "ksym: line 2: the filtered line is longer than the limit\n"),
        )

    def test_a_real_linker_error_is_made_readable(self):
        source = "void _K2mm3oomN5usizeCE(void); void _K5kmainFE(void) { _K2mm3oomN5usizeCE(); } int main(void) {}"
        _, errors = cc(source, "-Wmissing-prototypes", "-fdiagnostics-color=always")
        self.assertIn("_K2mm3oomN5usizeCE", errors)
        expected = errors.replace("_K2mm3oomN5usizeCE", "mm::oom(usize)").replace("_K5kmainFE", "kmain()")
        self.assertEqual(output("filter", 60, text=errors), expected)
