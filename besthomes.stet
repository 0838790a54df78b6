// Lists the best homes for any tradeoff between price and space.

pub module
