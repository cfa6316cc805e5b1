# Notes

## Open questions about the spec
- **What does a real error do?** SPEC.md only says that a speculative one never fails the batch. Here
  an error that the given order also meets stops the batch at that transaction, and those before it
  stay stored. A transaction that only wants to decline says `abort`, and the batch goes on.
- **When is a read wrong?** Here, when its value is. A read isn't wrong just because another
  transaction, or another run of the same one, now supplies the same value.
- **What may happen between a crash and the rest of its batch?** Here, no other batch, since the
  result would no longer be that of the given order. The owner of the store finishes the batch or
  abandons it.

## Rules that must always hold
1. What's stored is exactly what running the batch in its given order gives, whatever the workers do.
2. A write that a rerun abandoned is never seen in the result.
3. An error that came from a wrong guess never fails the batch.
4. What was reported as committed survives a crash, and a crash leaves a whole prefix of the batch.
5. No transaction is applied twice, however often its batch is run.
6. Every rerun is reported, with the read that caused it.
7. A reader that meets a warning pauses until its writer has rerun, and the batch still always ends.
