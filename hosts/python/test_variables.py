"""Looks for a variable that a real shell drops, runs, or lets change later steps."""

import itertools
import pathlib
import re
import shutil
import tempfile

from stet_argquote import Convention, Link, Reason, ScriptRefused, Step, Variable, join_script

from shells import BASH, SH, SHELLS, ShellTest, listed_by_bash, needs_localedef

POSIX_BASH = [BASH, "--posix", "-c"]
OPTIONS = [[], ["-x"], ["export"], ["-x", "export"]]

# These give the shell some state to lose, and then show what a later step could find.
BEFORE = [
    "cd /", "cd -", "shopt -s dotglob expand_aliases", "set -o ignoreeof", "history -s a",
    "history -s b", "HISTFILE=~/history", "history -w",
]
AFTER = [
    "export -p", "set -o", "shopt", "history", "echo $0", "cd -", "getopts a o -a", "echo $o",
    r"printf '\u00e9 %.1f %(%a)T' 1 0", "[[ a < B ]]", "echo $?", "type cd",
]
SCRATCH_FOLDER = re.compile(re.escape(tempfile.gettempdir()).encode() + rb"/\w+")


def built_in_commands(name):
    """Each of bash's built-in commands, run in each way, and given a name or an export of it."""
    programs = listed_by_bash("-b")
    programs.remove("suspend")
    ways = itertools.product([[], ["command"], ["builtin"]], programs, OPTIONS)
    return [before + [program] + options + [name] for before, program, options in ways]


def names_in_shells():
    """Every variable that bash sets, and each text in either shell's own file that could be one."""
    names = listed_by_bash("-v")
    for shell in [SH, BASH]:
        code = pathlib.Path(shell).read_bytes().decode("latin-1")
        names += re.findall(r"[A-Z][A-Z0-9_]{2,}(?=[=\0])", code)
    return sorted({*names, "auto_resume", "histchars", "ignoreeof"})


class RealShells(ShellTest):
    def outcomes(self, steps, shells, reasons):
        """What a script does in each shell, if it isn't refused for one of these reasons."""
        try:
            line = join_script(steps, Convention.posix)
        except ScriptRefused as refused:
            self.assertIn(refused.reason, reasons, steps)
            return []
        return [self.outcome(shell, line) for shell in shells]

    def assert_value_is_not_run(self, name, arguments, reasons):
        steps = [Step(arguments, variables=[Variable(name, "a[$(>ran)]")])]
        for outcome in self.outcomes(steps, [[BASH, "-c"], POSIX_BASH], reasons):
            # `let` is there to evaluate its arguments, as `eval` is.
            self.assertEqual("ran" in outcome.files, "let" in arguments, steps)

    def test_no_variable_of_bash_runs_its_value(self):
        reasons = [Reason.evaluated_by_bash, Reason.reserved_name]
        for name, program in itertools.product(listed_by_bash("-v"), ["p", ":", "export"]):
            self.assert_value_is_not_run(name, [program, name], reasons)

    def test_no_built_in_command_runs_a_value(self):
        for arguments in built_in_commands("RANDOM"):
            self.assert_value_is_not_run("RANDOM", arguments, [Reason.evaluated_by_bash])

    def test_no_built_in_command_keeps_a_variable(self):
        for arguments in built_in_commands("A"):
            steps = [Step(arguments, variables=[Variable("A", "kept")]), Step(["p"], Link.then)]
            for outcome in self.outcomes(steps, SHELLS + [POSIX_BASH], [Reason.outlasts_step]):
                self.assertNotIn(b"A=kept\0", outcome.output, steps)

    def later_state(self, shell, steps):
        output, _, _, files = self.outcome(shell, "; ".join([*BEFORE, *steps, *AFTER]))
        return SCRATCH_FOLDER.sub(b"", output), files

    @needs_localedef
    def test_a_variable_that_is_carried_only_reaches_its_program(self):
        self.add_locale("de_DE", "de_DE", "UTF-8")
        printenv, true = shutil.which("printenv"), shutil.which("true")
        commands = [["cd", "/usr"], [true]]
        plain = [self.later_state(shell, map(" ".join, commands)) for shell in SHELLS]

        def join(name, value, arguments):
            step = Step(arguments, variables=[Variable(name, value)])
            return join_script([step], Convention.posix)

        carried, strays = 0, set()
        for name in names_in_shells():
            try:
                traced = "set -x; " + join(name, "a[$(>ran)]", [printenv, name])
            except ScriptRefused:
                continue
            carried += 1
            for shell, expected in zip(SHELLS, plain):
                output, _, _, files = self.outcome(shell, traced)
                if (output, files) != (b"a[$(>ran)]\n", {}):
                    strays.add(name)
                for value in ["0", "1", "de_DE"]:
                    steps = [join(name, value, command) for command in commands]
                    if self.later_state(shell, steps) != expected:
                        strays.add(name)
        self.assertEqual(" ".join(sorted(strays)), "")
        self.assertGreater(carried, 150)
