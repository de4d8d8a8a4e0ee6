# batches
A TCP job server with nested batches and follow-up messages. SPEC.md says what it's for.
