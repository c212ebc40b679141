# as_typed
Spreadsheet rounding, remainders, multiples and series, which treat each double as its fifteen-digit decimal.
