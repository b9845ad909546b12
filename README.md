# Camera clock renaming session

A TCP server that reconciles several cameras' wrong clocks, and proposes one chronological set of file names.
