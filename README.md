# besthomes
A package that lists the best apartments for any tradeoff between price and space. SPEC.md describes it.
