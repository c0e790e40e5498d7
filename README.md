# deferred
A reference-counted heap that ignores local variables, parks objects with no counted references in a table, and checks that table against the stack in batches.
