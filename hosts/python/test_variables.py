"""Looks for a variable that a real shell keeps after its step, or whose value it runs."""

import itertools
import subprocess

from stet_argquote import Convention, Link, Reason, ScriptRefused, Step, Variable, join_script
from test_references import BASH, SHELLS
from test_scripts import ShellTest


def built_in_commands(name):
    """Each of bash's built-in commands, run in each way, and given a variable's name."""
    programs = subprocess.check_output([BASH, "-c", "compgen -b"], text=True).split()
    programs.remove("suspend")
    ways = itertools.product([[], ["command"], ["builtin"]], programs, [[], ["-x"]])
    return [before + [program] + options + [name] for before, program, options in ways]


class RealShells(ShellTest):
    def test_no_variable_of_bash_runs_its_value(self):
        names = subprocess.check_output([BASH, "-c", "compgen -v"], text=True, env={}).split()
        builtins = subprocess.check_output([BASH, "-c", "compgen -b"], text=True).split()
        cases = [(name, program) for name in names for program in ["p", ":", "export"]]
        cases += [("RANDOM", program) for program in builtins if program != "suspend"]
        for name, program in cases:
            step = Step(variables=[Variable(name, "a[$(>ran)]")], arguments=[program, name])
            try:
                line = join_script([step], Convention.posix)
            except ScriptRefused as refused:
                self.assertEqual(refused.reason, Reason.evaluated_by_bash)
                continue
            for shell in [[BASH, "-c"], [BASH, "--posix", "-c"]]:
                # `let` is there to evaluate its arguments, as `eval` is.
                self.assertEqual("ran" in self.outcome(shell, line)[3], program == "let", line)

    def test_no_built_in_command_keeps_a_variable(self):
        for arguments in built_in_commands("A"):
            steps = [Step(arguments, variables=[Variable("A", "kept")]), Step(["p"], Link.then)]
            try:
                line = join_script(steps, Convention.posix)
            except ScriptRefused as refused:
                self.assertEqual(refused.reason, Reason.outlasts_step)
                continue
            for shell in SHELLS + [[BASH, "--posix", "-c"]]:
                self.assertNotIn(b"A=kept\0", self.outcome(shell, line)[0], line)

    def test_no_built_in_command_runs_a_value(self):
        for arguments in built_in_commands("RANDOM"):
            step = Step(arguments, variables=[Variable("RANDOM", "a[$(>ran)]")])
            try:
                line = join_script([step], Convention.posix)
            except ScriptRefused as refused:
                self.assertEqual(refused.reason, Reason.evaluated_by_bash)
                continue
            for shell in [[BASH, "-c"], [BASH, "--posix", "-c"]]:
                self.assertEqual("ran" in self.outcome(shell, line)[3], "let" in arguments, line)
