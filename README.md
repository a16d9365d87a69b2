# River stage server

A CoAP server that keeps the latest reading from each river gauge. SPEC.md says what it's for.
