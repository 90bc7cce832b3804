# Notes

## Open questions
- **What is "as many slots as possible" when a slot wants several files?** Here a slot that wants
  three files has three places, and the service fills as many places as possible. It then completes
  any slot that it can without breaking a complete one. If every count is 1, that's the most slots.
  Otherwise another arrangement may complete more, since finding it is set packing, which bipartite
  matching can't do. Whether a request is fillable is exact either way.
- **May staff take a confirmation back?** Here they may, by a call of its own, since a slip would
  otherwise be permanent. The file is then a guess again. Nothing else moves or removes it, short of
  staff deleting the whole request.
- **May staff confirm a file in a slot whose rules it breaks,** such as scan001.pdf as the passport?
  Here they may not. The file has to be removed, and uploaded again under a better name.

## Rules that must always hold
1. One file fills at most one slot.
2. A slot only holds files that fit it, and no more of them than it asks for.
3. A confirmed placement never shifts.
4. No other arrangement of my files that respects the confirmed ones fills more places. So my request
   is reported as fillable exactly when some such arrangement satisfies every slot.
5. No other guest can see or change my files.
6. A file that was accepted is kept, byte for byte, until someone removes it.
