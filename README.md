# liquid_handler
A Stet package that drives a liquid handler over a serial line. SPEC.md says what it's for.
