# nat
The NAT table for one tunnel endpoint, as a Stet package. SPEC.md says what it has to do.
