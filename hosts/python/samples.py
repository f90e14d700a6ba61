"""Text that's dense in whatever a shell treats specially."""

import itertools

from stet_argquote import Convention, Unreadable, split

ASCII = [chr(code) for code in range(1, 128)]
PIECES = list("'\"\\ \t\n\r$`!=:~#*?[]{},;&|<>()^%@-aé") + ["\\\n", "a=", "{}", "..", "''", " ", "a"]


def random_text(rng):
    return "".join(rng.choices(PIECES, k=rng.randrange(8)))


def every_text(characters, longest):
    for size in range(longest + 1):
        yield from map("".join, itertools.product(characters, repeat=size))


def words_that_split():
    """Each ASCII character in each quoting, as a word and its text, if `split` accepts it."""
    quotes, befores, afters = ["", "'", '"'], ["", "a", "\\", "\\\\"], ["", "a", "\\$a", "\\\\"]
    for quote, before, c, after in itertools.product(quotes, befores, ASCII + ["é"], afters):
        word = quote + before + c + after + quote
        try:
            arguments = split(f"p {word} end", Convention.posix)
        except Unreadable:
            continue
        if len(arguments) == 3 and arguments[2] == "end" and word == word.strip(" \t"):
            yield word, arguments[1]
