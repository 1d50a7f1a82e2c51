# widener

Converts a snapshot of linked records from a 32-bit layout to a 64-bit one, and back.
