"""Compares `join` and `split` with readers and writers that share none of their code."""

import itertools
import random
import shutil
import subprocess
import unittest

from stet_argquote import Convention, Layer, Refused, Unreadable, join, split

from samples import ASCII, every_text, random_text, words_that_split
from shells import BASH, CHARMAPS, POSIX, SHELLS, ShellTest, listed_by_bash, needs_localedef


def is_found_on_path(name):
    """However they're quoted, the rest are paths, built-in commands, or bash's names for jobs."""
    return name not in ["", ".", "..", ":", "["] and "/" not in name and not name.startswith("%")


class RealShells(ShellTest):
    """Shells run in the folder that has the programs, so that a wildcard has something to match."""

    # It prints its name and its arguments, with a NUL after each.
    program = '#!/bin/sh\nprintf "%s\\0" "${0##*/}" "$@"\n'

    def assert_shells_read(self, line, arguments):
        for shell in SHELLS:
            output, errors, status = self.run_shell(shell + [line], self.programs)
            printed = output.decode().split("\0")[:-1]
            self.assertEqual((printed, errors, status), (arguments, b"", 0), line)

    def test_every_argument_of_up_to_two_ascii_characters(self):
        texts = list(every_text(ASCII, 2))
        for convention, start in itertools.product(POSIX, range(0, len(texts), 2000)):
            arguments = ["p"] + texts[start : start + 2000]
            self.assert_shells_read(join(arguments, convention), arguments)

    def test_programs_with_odd_names(self):
        keywords = listed_by_bash("-k")
        names = keywords + ["A=b", "A+=b", "~", "#"] + ["a" + c for c in ASCII if c != "/"]
        for name in names:
            self.add_program(name)
            for convention in POSIX:
                self.assert_shells_read(join([name, "x"], convention), [name, "x"])

    def test_programs_with_odd_names_inside_a_shell(self):
        for name in filter(is_found_on_path, [c + "a" for c in ASCII]):
            self.add_program(name)
            for convention, shell in zip(POSIX, SHELLS):
                through = [Layer(convention=convention, command=shell)]
                self.assert_shells_read(join([name, "x"], convention, through), [name, "x"])

    def test_no_keyword_of_bash_is_split_as_a_program(self):
        for keyword in listed_by_bash("-k"):
            with self.assertRaises(Unreadable, msg=keyword):
                split(keyword + " x", Convention.posix)

    def test_shells_inside_shells(self):
        rng = random.Random(1)
        for _ in range(150):
            arguments = ["p"] + [random_text(rng) for _ in range(rng.randrange(5))]
            through = [
                Layer(convention=rng.choice(POSIX), command=rng.choice(SHELLS))
                for _ in range(rng.randint(1, 3))
            ]
            self.assert_shells_read(join(arguments, rng.choice(POSIX), through), arguments)

    def test_shells_and_programs_that_take_arguments_in_any_order(self):
        rng = random.Random(6)
        programs = [[shutil.which("env"), "A=it's $a"], [shutil.which("timeout"), "30"]]
        for _ in range(150):
            arguments = ["p"] + [random_text(rng) for _ in range(rng.randrange(5))]
            through, conventions = [], POSIX
            for command in rng.choices(SHELLS + programs, k=rng.randint(1, 4)):
                takes_arguments = command in programs
                through.append(Layer(rng.choice(conventions), command, takes_arguments))
                conventions = list(Convention) if takes_arguments else POSIX
            try:
                line = join(arguments, rng.choice(conventions), through)
            except Refused:
                # Only a Windows convention refuses any of these, and none of them writes a line.
                through = [
                    Layer(own if own in POSIX else Convention.posix, command, takes_arguments)
                    for own, command, takes_arguments in through
                ]
                line = join(arguments, Convention.posix, through)
            self.assert_shells_read(line, arguments)

    def test_a_program_that_takes_arguments_starts_any_name_that_is_carried(self):
        names = [c + "a" for c in ASCII] + ["a" + c for c in ASCII]
        commands = [[shutil.which("env")], [shutil.which("timeout"), "30"]]
        carried = 0
        for name, command in itertools.product(filter(is_found_on_path, names), commands):
            through = [Layer(Convention.posix, command, takes_arguments=True)]
            try:
                line = join([name, "p"], Convention.posix, through)
            except Refused:
                continue
            carried += 1
            self.add_program(name)
            self.assert_shells_read(line, [name, "p"])
        self.assertGreater(carried, 240 * len(commands))

    @needs_localedef
    def test_shells_in_other_locales(self):
        # Whether a character's last byte begins another depends on its own bytes, and those before.
        texts = list(every_text("文é1a'\"\\$!", 4))
        wide = [chr(0x5000 + 65 * step) for step in range(64)] + ["😀"]
        texts += map("".join, itertools.product(["", "中"], wide, ["", "0", "19"], ["", '"', "'$"]))
        texts += map("".join, itertools.product(["文", "文1", "文12"], ASCII, ["", "'", "$(p)"]))

        for charmap in CHARMAPS:
            self.use_charmap(charmap)
            with self.subTest(charmap):
                for convention, start in itertools.product(POSIX, range(0, len(texts), 1000)):
                    arguments = ["p"] + texts[start : start + 1000]
                    self.assert_shells_read(join(arguments, convention), arguments)
                    for outer in POSIX:
                        through = [Layer(convention=outer, command=[BASH, "-c"])]
                        self.assert_shells_read(join(arguments, convention, through), arguments)

    def test_lines_pasted_into_an_interactive_bash(self):
        texts = list(every_text("a!^#'\"\\\n", 4)) + ["\n" + c for c in ASCII]
        for convention in POSIX:
            commands = [["p"] + texts[start : start + 20] for start in range(0, len(texts), 20)]
            typed = "".join(join(command, convention) + "\n" for command in commands)
            output, _, _ = self.run_shell([BASH, "--norc", "--noediting", "-i"], self.programs, typed)
            printed = output.decode().split("\0")[:-1]
            for expected, got in itertools.zip_longest(itertools.chain(*commands), printed):
                self.assertEqual(got, expected, convention)

    def test_a_line_that_splits_means_the_same_to_a_shell(self):
        rng = random.Random(2)
        accepted = 0
        for _ in range(4000):
            line = "p " + random_text(rng)
            try:
                arguments = split(line, Convention.posix)
            except Unreadable:
                continue
            accepted += 1
            self.assert_shells_read(line, arguments)
        self.assertGreater(accepted, 1000)

    def test_any_character_in_any_quoting_means_the_same_to_a_shell(self):
        words, texts = zip(*words_that_split())
        self.assertGreater(len(words), 5000)
        for start in range(0, len(words), 100):
            batch = slice(start, start + 100)
            self.assert_shells_read(" ".join(["p", *words[batch]]), ["p", *texts[batch]])

    def test_a_line_that_splits_starts_the_same_program_in_a_shell(self):
        rng = random.Random(3)
        starts = ["a" + c for c in ASCII] + [c + "a" for c in ASCII]
        starts += [rng.choice(["", "a"]) + random_text(rng) for _ in range(2000)]
        accepted = 0
        for line in (start + " b ]=c" for start in starts):
            try:
                arguments = split(line, Convention.posix)
            except Unreadable:
                continue
            if is_found_on_path(arguments[0]):
                accepted += 1
                self.add_program(arguments[0])
                self.assert_shells_read(" " + line, arguments)  # The blank ends the shell's options.
        self.assertGreater(accepted, 500)


class Windows(unittest.TestCase):
    def test_lines_that_python_writes_split_back(self):
        for text in every_text('a "\\', 7):
            arguments = ["p", text, text]
            self.assertEqual(split(subprocess.list2cmdline(arguments), Convention.windows), arguments)

    def test_quoted_arguments_are_written_as_python_writes_them(self):
        for text in every_text('a "\\', 7):
            arguments = ["p", " " + text]  # Python only adds quotes if there's a blank.
            self.assertEqual(join(arguments, Convention.windows), subprocess.list2cmdline(arguments))


class Calls(unittest.TestCase):
    def test_a_refusal_is_an_exception(self):
        with self.assertRaisesRegex(Refused, "argument 1 of layer 0: .* percent sign"):
            join(["p", "5%"], Convention.cmd)

    def test_commands_far_larger_than_any_system_runs(self):
        size = 1_000_000
        arguments = ["p", "\\" * size, "'\"" * size, "a" * size + "=" * size] + [""] * 100_000
        for convention in Convention:
            through = [Layer(convention=convention, command=["ssh", "a"])] * 2
            line = join(arguments, convention, through)
            self.assertTrue(split(line, convention, through) == arguments, convention)

    def test_a_line_that_very_many_layers_share(self):
        arguments = ["p"] + ["a b"] * 100_000
        for convention in Convention:
            through = [Layer(convention, ["sudo", "-u", "my app"], takes_arguments=True)] * 100_000
            line = join(arguments, convention, through)
            self.assertTrue(split(line, convention, through) == arguments, convention)

    def test_a_line_that_very_many_windows_shells_share(self):
        arguments = ["p"] + ["a b"] * 100_000
        for command in [["cmd"], ["cmd", "/c"]]:
            conventions = [Convention.windows, Convention.cmd]
            through = [Layer(own, command, takes_arguments=True) for own in conventions] * 50_000
            line = join(arguments, Convention.cmd, through)
            self.assertTrue(split(line, Convention.cmd, through) == arguments, command)
