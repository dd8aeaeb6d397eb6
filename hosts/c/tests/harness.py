"""How the tests run ksym and the C compiler. run.sh sets KSYM and LIBRARY_FLAGS.

Text is taken as Latin-1, so that each character is one byte. Python's text mode would turn a CR into an LF.
"""
import atexit
import os
import pathlib
import shutil
import subprocess
import tempfile

TOP = pathlib.Path(__file__).parents[3]
KSYM = os.environ["KSYM"]

# The tests of one run take turns, so each writes over the files of the one before.
FOLDER = pathlib.Path(tempfile.mkdtemp())
SYMBOL_FILE, PROGRAM = FOLDER / "kernel.sym", FOLDER / "program"
atexit.register(shutil.rmtree, FOLDER)


def start(*args, stdin=subprocess.PIPE, stdout=subprocess.PIPE, **options):
    """Returns a ksym that's still running. Its pipes take bytes, and hold none back."""
    command = [KSYM, *map(str, args)]
    return subprocess.Popen(command, bufsize=0, stdin=stdin, stdout=stdout, stderr=subprocess.PIPE, **options)


def run(*args, text="", **options):
    """Returns ksym's status, output and errors, with the text as all of its input."""
    with start(*args, **options) as ksym:
        try:
            out, err = ksym.communicate(text.encode("latin-1"), timeout=60)
        finally:
            ksym.kill()
    return ksym.returncode, (out or b"").decode("latin-1"), err.decode("latin-1")


def output(*args, text):
    """Returns the output of a run that has to succeed with no warning."""
    status, out, err = run(*args, text=text)
    assert (status, err) == (0, ""), (status, err)
    return out


def trace_command(table, width=60):
    """Writes the table as SYMBOL_FILE, and returns the arguments for `ksym trace` with it."""
    SYMBOL_FILE.write_bytes(table.encode("latin-1"))
    return ["trace", SYMBOL_FILE, width]


def listing(log, table, width=60):
    """Returns the lines that `ksym trace` gives for a log's lines."""
    return output(*trace_command(table, width), text="".join(line + "\n" for line in log)).split("\n")[:-1]


def cc(source, *flags, suffix=".c"):
    """Tries to build the source as PROGRAM, and returns the compiler's status and messages."""
    path = PROGRAM.with_suffix(suffix)
    path.write_text(source)
    done = subprocess.run(["cc", path, *flags, "-o", PROGRAM], cwd=TOP, capture_output=True)
    return done.returncode, done.stderr.decode("latin-1")


def build(source, *flags, suffix=".c"):
    status, messages = cc(source, *flags, suffix=suffix)
    assert status == 0, messages


def real_table(source, *flags, suffix=".c"):
    """Builds the source as PROGRAM, and returns what `nm -S` prints for it."""
    build(source, *flags, suffix=suffix)
    return subprocess.check_output(["nm", "-S", PROGRAM], text=True)


def build_with_library(source):
    build(source, *os.environ["LIBRARY_FLAGS"].split())


def run_program(*args):
    """Returns PROGRAM's status, output and errors."""
    done = subprocess.run([PROGRAM, *args], cwd=FOLDER, capture_output=True, text=True, timeout=60)
    return done.returncode, done.stdout, done.stderr
