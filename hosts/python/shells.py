"""Runs lines in real shells, for the tests in this folder."""

import collections
import pathlib
import shutil
import subprocess
import tempfile
import unittest

from stet_argquote import Convention

SH, BASH = shutil.which("sh"), shutil.which("bash")
SHELLS = [[SH, "-c"], [BASH, "-O", "failglob", "-c"]]
POSIX = [Convention.posix, Convention.posix_double]
CHARMAPS = ["UTF-8", "GB18030", "GBK", "BIG5", "WINDOWS-31J", "EUC-JP", "EUC-KR"]

# It shows its arguments, variables and input, and fails if it has an odd number of arguments.
PROGRAM = f"""#!/bin/sh
echo error >&2
printf '%s\\0' "$@" "A=${{A-unset}}" "B=${{B-unset}}"
{shutil.which("cat")}
exit $(($# % 2))
"""

Outcome = collections.namedtuple("Outcome", ["output", "errors", "status", "files"])

needs_localedef = unittest.skipUnless(shutil.which("localedef"), "glibc's localedef builds locales")


def listed_by_bash(option):
    """bash's keywords for -k, its built-in commands for -b, or its variables for -v."""
    return subprocess.check_output([BASH, "-c", "compgen " + option], text=True, env={}).split()


class ShellTest(unittest.TestCase):
    """A shell's PATH has only the programs that its test adds, and `p`, which runs `program`."""

    program = PROGRAM

    def setUp(self):
        self.programs = pathlib.Path(self.enterContext(tempfile.TemporaryDirectory()))
        self.locales = pathlib.Path(self.enterContext(tempfile.TemporaryDirectory()))
        self.environment = {"PATH": str(self.programs)}
        self.add_program("p")

    def add_program(self, name):
        (self.programs / name).write_text(self.program)
        (self.programs / name).chmod(0o755)

    def add_locale(self, name, source, charmap):
        subprocess.run(["localedef", "-i", source, "-f", charmap, self.locales / name], check=True)
        self.environment.update(LOCPATH=str(self.locales))

    def use_charmap(self, charmap):
        self.add_locale("test." + charmap, "C", charmap)
        self.environment.update(LC_ALL="test." + charmap)

    def run_shell(self, command, folder, typed=""):
        """Returns a shell's output, errors and status. The folder is also its home."""
        run = subprocess.run(
            command,
            cwd=folder,
            env=self.environment | {"HOME": str(folder)},
            input=typed.encode(),
            capture_output=True,
            start_new_session=True,  # Otherwise an interactive shell would take over the terminal.
            timeout=60,
        )
        return run.stdout, run.stderr, run.returncode

    def outcome(self, shell, line, files=()):
        """All that a line does, in a scratch folder that begins with these files."""
        with tempfile.TemporaryDirectory() as folder:
            for name in files:
                pathlib.Path(folder, name).write_text("was " + name)
            ended = self.run_shell(shell + [line], folder)
            contents = {file.name: file.read_bytes() for file in pathlib.Path(folder).iterdir()}
        return Outcome(*ended, contents)
