# Unsold Newspaper Credits

A newspaper's circulation service: an HTTP API on Postgres. SPEC.md says what it's for.
