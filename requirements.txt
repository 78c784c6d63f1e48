# src/syntax.py needs only Python's standard library.
