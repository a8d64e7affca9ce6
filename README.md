# rescale

Converts raw counts to time or volume exactly, and finds where an old C module's conversions go wrong.
