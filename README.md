# unmask

Turns raw scans of a roll of color negatives into positive pictures. SPEC.md says what it's to do.
