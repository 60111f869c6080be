// p-adic numbers, which track how many of their digits are known.

pub module
