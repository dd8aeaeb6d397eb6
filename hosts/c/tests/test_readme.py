"""Runs the examples in README.md."""
import pathlib
import subprocess
import tempfile
import unittest

from harness import KSYM, TOP, build_with_library, listing, real_table, run_program


def readme_code(language):
    """Returns all of README.md's blocks in that language, as one."""
    return "".join(rest.split("```")[0] for rest in (TOP / "README.md").read_text().split(f"```{language}\n")[1:])


class Examples(unittest.TestCase):
    def test_the_session_is_as_shown(self):
        # The session writes in out/, so it gets a folder of its own.
        top = pathlib.Path(self.enterContext(tempfile.TemporaryDirectory()))
        (top / "demo").symlink_to(TOP / "demo")
        (top / "out").mkdir()
        (top / "out/ksym").symlink_to(KSYM)
        for example in readme_code("console").split("$ ")[1:]:
            command, shown = example.split("\n", 1)
            self.assertEqual(subprocess.check_output(command, shell=True, cwd=top, text=True), shown)

    def test_the_c_example_prints_what_its_comment_says(self):
        source = readme_code("c")
        comment = source.split("// ")[1].splitlines(keepends=True)[0]
        build_with_library(source)
        self.assertEqual(run_program(), (0, comment, ""))

    def test_assembly_gets_a_name_just_if_it_is_given_a_size_as_shown(self):
        sized = readme_code("asm")
        for source, shown in [(sized, "isr_common +0x1"), (sized.split(".size")[0], "??")]:
            table = real_table(source + "\n", "-c", suffix=".s") + "1000 10 T other\n"
            self.assertEqual(listing(["0x1"], table, 20), [f"0000000000000001  {shown}"])
