"""Runs scripts in real shells, and compares what they do with the same steps written plainly."""

import itertools
import random
import shlex
import shutil
import unittest

from stet_argquote import (
    Convention, Layer, Link, Part, Redirection, ScriptRefused, Step, Unreadable, Variable,
    join_script, split_script,
)

from samples import ASCII, every_text, random_text, words_that_split
from shells import CHARMAPS, POSIX, SHELLS, ShellTest, needs_localedef

LINKS = {None: "", Link.pipe: "|", Link.and_then: "&&", Link.or_else: "||", Link.then: ";"}
SIGNS = {"input": "<", "output": ">", "append_output": ">>", "errors": "2>", "append_errors": "2>>"}


def files_of(steps):
    return [each._0 for step in steps for each in step.redirections if each.name in SIGNS]


def plain_line(steps):
    words = []
    for step in steps:
        words.append(LINKS[step.link])
        words += [name + "=" + shlex.quote(value) for name, value in step.variables]
        words += map(shlex.quote, step.arguments)
        for each in step.redirections:
            words += [SIGNS[each.name], shlex.quote(each._0)] if each.name in SIGNS else ["2>&1"]
    return " ".join(words)


def some(rng, choices):
    return rng.choices(choices, k=rng.randrange(3))


def random_script(rng):
    """No two files have the same name, so the steps of a pipe can't race for one."""
    names = iter(rng.sample(range(100), 20))
    return [
        Step(
            link=rng.choice(list(Link)) if index > 0 else None,
            variables=[Variable(name, random_text(rng)) for name in some(rng, "AB")],
            arguments=["p"] + some(rng, ["2", random_text(rng), random_text(rng)]),
            redirections=[
                getattr(Redirection, kind)(random_text(rng) + str(next(names)))
                if kind in SIGNS
                else Redirection.errors_to_output
                for kind in some(rng, [*SIGNS, "errors_to_output"])
            ],
        )
        for index in range(rng.randint(1, 4))
    ]


class RealShells(ShellTest):
    def assert_shells_run(self, line, steps):
        for shell in SHELLS:
            expected = self.outcome(shell, plain_line(steps), files_of(steps))
            self.assertEqual(self.outcome(shell, line, files_of(steps)), expected, line)

    def test_a_pipe_has_its_last_steps_status(self):
        steps = [
            Step(variables=[Variable("A", "$B")], arguments=["p", "fails"]),
            Step(link=Link.pipe, arguments=["p"], redirections=[Redirection.output("~ f")]),
            Step(link=Link.or_else, arguments=["p", "skipped"]),
        ]
        written = b"A=unset\0B=unset\0fails\0A=$B\0B=unset\0"
        for shell in SHELLS:
            outcome = self.outcome(shell, join_script(steps, Convention.posix))
            self.assertEqual(outcome, (b"", b"error\nerror\n", 0, {"~ f": written}))

    def test_drawn_scripts_inside_shells(self):
        rng = random.Random(4)
        for _ in range(200):
            steps = random_script(rng)
            through = [
                Layer(convention=rng.choice(POSIX), command=rng.choice(SHELLS))
                for _ in range(rng.randrange(3))
            ]
            self.assert_shells_run(join_script(steps, rng.choice(POSIX), through), steps)

    def test_every_ascii_character_in_a_value_and_a_files_name(self):
        for convention in POSIX:
            for c in ASCII:
                variables = [Variable("A", c), Variable("B", f"a{c}~")]
                files = [] if c in "/." else [Redirection.output(c), Redirection.errors("a" + c)]
                steps = [Step(variables=variables, arguments=["p"], redirections=files)]
                self.assert_shells_run(join_script(steps, convention), steps)

    @needs_localedef
    def test_values_and_files_in_other_locales(self):
        texts = ["文" + text for text in every_text("文1'\"\\\x01", 3)]
        texts += [text + "$(p)" for text in texts]
        variables = [Variable(f"V{index}", text) for index, text in enumerate(texts)]
        steps = [
            Step(["p", "文1"], redirections=[Redirection.errors(text) for text in texts]),
            Step([shutil.which("printenv"), "-0", *dict(variables)], Link.then, variables),
        ]
        printed = "".join(text + "\0" for text in ["文1", "A=unset", "B=unset"] + texts).encode()

        for charmap in CHARMAPS:
            self.use_charmap(charmap)
            for convention, shell in itertools.product(POSIX, SHELLS):
                output, errors, status, files = self.outcome(shell, join_script(steps, convention))
                self.assertEqual((output, errors, status), (printed, b"", 0), charmap)
                self.assertEqual(set(files), set(texts), charmap)

    def test_a_line_that_splits_means_the_same_to_a_shell(self):
        rng = random.Random(5)
        pieces = ["|p", "&&p", "||p", ";p", ";A=", "|B=", " p", "2>&1", "2>", ">>", "''", "{}"]
        pieces += ["\\\n"] + list("   <>&|;122ab=:~#[]'\"\\\n")
        accepted = 0
        for _ in range(8000):
            start = rng.choice(["p", "p ", "A="])
            line = start + "".join(rng.choices(pieces, k=rng.randrange(2, 8)))
            try:
                steps = split_script(line, Convention.posix)
            except Unreadable:
                continue
            files = files_of(steps)
            if all(step.arguments[0] == "p" for step in steps) and len(set(files)) == len(files):
                accepted += 1
                self.assert_shells_run(line, steps)
        self.assertGreater(accepted, 500)

    def test_any_character_in_any_quoting_gives_a_shell_the_same_value_and_file(self):
        words = list(enumerate(word for word, text in words_that_split() if "/" not in text))
        for start in range(0, len(words), 1000):
            batch = words[start : start + 1000]
            line = " ".join(
                [f"V{index}={word}" for index, word in batch]
                + [shutil.which("printenv"), "-0"]
                + [f"V{index}" for index, _ in batch]
                + [f"2>{index}.{word}" for index, word in batch]
            )
            [step] = split_script(line, Convention.posix)
            for shell in SHELLS:
                output, errors, status, files = self.outcome(shell, line)
                self.assertEqual((errors, status), (b"", 0))
                values = output.decode().split("\0")[:-1]
                for (_, word), (_, value), got in zip(batch, step.variables, values, strict=True):
                    self.assertEqual(got, value, word)
                self.assertEqual(set(files), set(files_of([step])))


class Calls(unittest.TestCase):
    def test_a_refusal_is_an_exception(self):
        steps = [Step(["p"], redirections=[Redirection.input("")])]
        with self.assertRaises(ScriptRefused) as caught:
            join_script(steps, Convention.cmd)
        self.assertEqual(caught.exception.part, Part.redirection)

    def test_scripts_far_larger_than_any_system_runs(self):
        size = 100_000
        for convention in POSIX + [Convention.cmd]:
            first = Step(
                variables=[] if convention == Convention.cmd else [Variable("A", "a b")] * size,
                arguments=["p.exe", "2" * size * 10] + ["2"] * size,
                redirections=[Redirection.errors("a b"), Redirection.errors_to_output] * size,
            )
            steps = [first] + [Step(link=Link.and_then, arguments=["p", "a b"])] * size
            through = [Layer(convention=convention, command=["ssh.exe", "a"])] * 2
            line = join_script(steps, convention, through)
            self.assertTrue(split_script(line, convention, through) == steps, convention)
