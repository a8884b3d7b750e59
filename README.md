# Sale Price Approval

An HTTP service that approves a web shop's sales. SPEC.md says what it's for.
