# Picture Crossword Issues

An HTTP service that assembles and releases picture crossword issues. See SPEC.md and NOTES.md.
