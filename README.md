# critpath

Finds the chain of operations that determined when a request or a build finished. See SPEC.md.
