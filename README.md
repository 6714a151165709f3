# realigner
Finds the packets in a pointing device's unmarked byte stream. SPEC.md says what it's for.
