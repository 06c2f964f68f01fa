// Chooses which archives to search, from small samples of their contents.

pub module
