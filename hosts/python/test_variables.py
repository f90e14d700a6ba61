"""Looks for a variable that a real shell drops, runs, or lets change later steps."""

import itertools
import pathlib
import re
import shutil
import tempfile

from stet_argquote import Convention, Link, Reason, ScriptRefused, Step, Variable, join_script

from shells import BASH, SH, SHELLS, ShellTest, listed_by_bash, needs_localedef

OPTIONS = [[], ["-x"], ["export"], ["-x", "export"]]

# These give the shell some state to lose, and then show what a later step could find.
BEFORE = [
    "cd /", "cd -", "shopt -s dotglob expand_aliases", "set -o ignoreeof", "history -s a",
    "history -s b", "HISTFILE=~/history", "history -w",
]
AFTER = [
    "export -p", "set -o", "shopt", "history", "echo $0", "cd -", "getopts a o -a", "echo $o",
    r"printf '\u00e9 %.1f %(%a)T' 1 0", "[[ a < B ]]", "echo $?", "type cd",
]
SCRATCH_FOLDER = re.compile(re.escape(tempfile.gettempdir()).encode() + rb"/\w+")


def built_in_commands(name):
    """Each of bash's built-in commands, run in each way, and given a name or an export of it."""
    programs = listed_by_bash("-b")
    programs.remove("suspend")
    ways = itertools.product([[], ["command"], ["builtin"]], programs, OPTIONS)
    return [before + [program] + options + [name] for before, program, options in ways]


def names_in_shells():
    """Every variable that bash sets, and each text in either shell's own file that could be one."""
    names = listed_by_bash("-v")
    for shell in [SH, BASH]:
        code = pathlib.Path(shell).read_bytes().decode("latin-1")
        names += re.findall(r"[A-Z][A-Z0-9_]{2,}(?=[=\0])", code)
    return sorted({*names, "auto_resume", "histchars", "ignoreeof"})


class RealShells(ShellTest):
    def test_no_variable_of_bash_runs_its_value(self):
        names = listed_by_bash("-v")
        builtins = listed_by_bash("-b")
        cases = [(name, program) for name in names for program in ["p", ":", "export"]]
        cases += [("RANDOM", program) for program in builtins if program != "suspend"]
        for name, program in cases:
            step = Step(variables=[Variable(name, "a[$(>ran)]")], arguments=[program, name])
            try:
                line = join_script([step], Convention.posix)
            except ScriptRefused as refused:
                self.assertIn(refused.reason, [Reason.evaluated_by_bash, Reason.reserved_name])
                continue
            for shell in [[BASH, "-c"], [BASH, "--posix", "-c"]]:
                # `let` is there to evaluate its arguments, as `eval` is.
                self.assertEqual("ran" in self.outcome(shell, line)[3], program == "let", line)

    def test_no_built_in_command_keeps_a_variable(self):
        for arguments in built_in_commands("A"):
            steps = [Step(arguments, variables=[Variable("A", "kept")]), Step(["p"], Link.then)]
            try:
                line = join_script(steps, Convention.posix)
            except ScriptRefused as refused:
                self.assertEqual(refused.reason, Reason.outlasts_step)
                continue
            for shell in SHELLS + [[BASH, "--posix", "-c"]]:
                self.assertNotIn(b"A=kept\0", self.outcome(shell, line)[0], line)

    def test_no_built_in_command_runs_a_value(self):
        for arguments in built_in_commands("RANDOM"):
            step = Step(arguments, variables=[Variable("RANDOM", "a[$(>ran)]")])
            try:
                line = join_script([step], Convention.posix)
            except ScriptRefused as refused:
                self.assertEqual(refused.reason, Reason.evaluated_by_bash)
                continue
            for shell in [[BASH, "-c"], [BASH, "--posix", "-c"]]:
                self.assertEqual("ran" in self.outcome(shell, line)[3], "let" in arguments, line)

    def later_state(self, shell, steps):
        output, _, _, files = self.outcome(shell, "; ".join([*BEFORE, *steps, *AFTER]))
        return SCRATCH_FOLDER.sub(b"", output), files

    @needs_localedef
    def test_a_variable_that_is_carried_only_reaches_its_program(self):
        self.add_locale("de_DE", "de_DE", "UTF-8")
        printenv, true = shutil.which("printenv"), shutil.which("true")
        commands = [["cd", "/usr"], [true]]
        plain = [self.later_state(shell, map(" ".join, commands)) for shell in SHELLS]

        def join(name, value, arguments):
            step = Step(arguments, variables=[Variable(name, value)])
            return join_script([step], Convention.posix)

        carried, strays = 0, set()
        for name in names_in_shells():
            try:
                traced = "set -x; " + join(name, "a[$(>ran)]", [printenv, name])
            except ScriptRefused:
                continue
            carried += 1
            for shell, expected in zip(SHELLS, plain):
                output, _, _, files = self.outcome(shell, traced)
                if (output, files) != (b"a[$(>ran)]\n", {}):
                    strays.add(name)
                for value in ["0", "1", "de_DE"]:
                    steps = [join(name, value, command) for command in commands]
                    if self.later_state(shell, steps) != expected:
                        strays.add(name)
        self.assertEqual(" ".join(sorted(strays)), "")
        self.assertGreater(carried, 150)
