"""Reports a failing input, and checks that the random inputs covered every kind of case."""
from contextlib import contextmanager


@contextmanager
def showing(*context):
    """Prints the context if the block fails."""
    try:
        yield
    except Exception:
        print(*context, sep="\n")
        raise


def expect_kinds(checked, kinds, at_least):
    """Expects a Counter to have just these kinds, with enough of each."""
    assert set(checked) == set(kinds), f"missing or unexpected: {set(checked) ^ set(kinds)}"
    assert min(checked.values()) >= at_least, checked
