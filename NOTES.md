# Notes

## Open questions about the spec
- **Is a whole page still mapped without copying when it doesn't start on a page boundary of the
  device's range,** as when it follows a 100-byte header? The spec says "always", so it is. One
  device page can therefore show parts of two pages of memory, which most hardware can't do. A
  driver that works here may need stricter alignment on a real machine.
- **What does "handed back" forbid before it happens?** Here it forbids nothing: a page is reported
  as lent until it's handed back, and its owner can use it meanwhile, as a descriptor ring needs.
  The package has no allocator, so it's the owner who must not reuse a lent buffer.
- **May the same bytes be lent twice,** to one device or to several? They may, as when a camera and
  an encoder share a frame. A page is handed back when its last mapping ends.

## Rules that must always hold
1. A device never reads or changes a byte that wasn't lent to it, and only uses a lent byte in the
   way that the driver allowed.
2. A whole, aligned page is never copied.
3. A page isn't handed back to its owner while a device remembers a translation to it.
4. The device sees the buffers end to end, in order, starting at the address that the driver chose.
5. What a device wrote reaches the buffer by the time it's unmapped, and copying it back overwrites
   nothing else.
6. A stray transfer moves no bytes and leaves a fault record.
7. A refused mapping changes nothing.
