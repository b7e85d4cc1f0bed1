# Notes

## Rules that must always hold
1. A device never reads or changes a byte that isn't lent to it, and only uses a lent byte in the
   way that the driver allowed. So reclaimed memory is out of every device's reach until it's lent
   again, even by way of a later copying back.
2. A whole, aligned page is never copied.
3. A page isn't handed back to its owner while a device remembers a translation to it.
4. The device sees a mapping's buffers end to end, in order, from the address that the driver chose.
   That lasts as long as the mapping does, whatever access it's given.
5. What a device wrote reaches the buffer by the time that its mapping ends or turns read only, and
   copying it back overwrites nothing else. While a mapping is read only it changes no byte of
   memory, not even when it's synced or ended.
6. Setting one mapping's access leaves every other mapping as it was, even one that has the same
   bytes. But one that has them in place sees whatever is copied back.
7. A refused mapping changes nothing.
8. A stray transfer moves no bytes. It's either recorded or counted as dropped, and never both.
   Unless its driver chose another limit, a device never has more than 1,024 records waiting.
9. `list` and `holders` give every mapping that they should, and no other.
10. A device that has been reset holds nothing until it's lent more, and a detached one never holds
    anything again. Apart from its fault records, a detached device holds no more of the host's
    memory than a new one, whatever other devices have in `reclaim`'s index.
11. Mappings that have ended don't pile up. Mapping and unmapping the same buffers over and over
    doesn't use more and more of the host's memory. Neither they nor detached devices slow `list`,
    `holders`, `reclaim` or `reset`.
12. Over many calls, `reclaim` takes no longer for mappings that have no byte on the range's pages,
    beyond a search of its index.
13. A device can't slow a call much by which bytes it writes.

## Other rules

### Addresses and buffers
- A device's addresses have 64 bits. A range may end at the last one, and never wraps around to 0.
- A page of a device's addresses belongs to one mapping even if that fills only part of it. The rest
  of the page is a fault to touch.
- One transfer may cross from a mapping into the next, if no byte between them is unmapped.
- A whole page is mapped in place even if it doesn't start on a page boundary of the device's range,
  as when it follows a 100-byte header. One device page can therefore show parts of two pages of
  memory, which most hardware can't do, so a real machine may need stricter alignment.
- An empty buffer or range is inside memory if it starts anywhere from 0 to the memory's size. Such
  a buffer is skipped, and doesn't part its neighbors. An empty transfer succeeds at any address.
- The same bytes may be lent twice, to one device or to several.
- The owner may use a page while it's lent, as a descriptor ring needs. The package has no
  allocator, so it's the owner who must not reuse a lent buffer.

### Bounced bytes
- One mapping may list a byte twice. If it's bounced both times and the device writes both, the one
  at the later address is kept. If one is bounced and the other in place, the bounced one is kept,
  whichever was written last.
- When a write-only mapping turns read only, it gets the buffers' bytes before its own are copied
  back, which matters if it lists a byte twice.
- Once turning read only has copied a byte back, it no longer counts as written. The device still
  reads what it wrote until the next sync, or until the mapping has been write only and is readable
  again. It then reads what the buffer held at that moment.
- `bounce_pages_in_use` counts the device's pages that have a bounced byte.

### Refusals and faults
- A mapping that has ended fails with `NotMapped` even if its address has been mapped again.
  Whatever its cause, `NotMapped` says "the device has no such mapping".
- A `DeviceId` or a `Mapping` is for the `Gatekeeper` that it came from, but holds nothing to say
  which that is. Another takes the device for its own of that number, and panics if it has none. It
  refuses the `Mapping` with `NotMapped` unless it has its twin: a mapping with the same device
  number, address and size, made after as many others on that device.
- A fault doesn't disable the device, and each stray transfer fails with its own fault, even if
  there's no room for its record.
- Records from before a detach keep their reasons, and still count towards the limit.

### The host's memory and time
- Memory has at most 2^32 pages. Up to 2 GiB, it's claimed from the host when it's made, which takes
  0.2 s for each GiB. A larger one is claimed as it's used, and is slower to reach.
- `map` takes time for each page, and for each bounced byte that the device may read.
- `holders` and `reclaim` look at no mapping if none of the range's pages is lent. Otherwise
  `reclaim` looks at a new mapping in up to eight calls, the last of which files it in the index.
- A device has fewer than 2^32 live mappings, and a machine fewer than 2^32 devices. `map` and
  `attach` panic beyond that, though a host would need hundreds of GiB to get there.
- Bounce pages are made as they're needed, and only their mapped bytes take up room. A small
  write-only mapping takes its room when it's first written or made readable, so either of those can
  be the call that allocates. A device keeps its spare room for later mappings of about the same
  size, even when it's reset.
- `reclaim`'s index takes up to 160 bytes for each buffer that it has filed. Unless the device is
  detached, that stays when the mapping ends, until a `reclaim` of lent memory or a `detach` finds
  that enough others have ended too. The index is stored in blocks that all devices share, and a
  block that still has another device's notes may keep its spare room after a `detach`.
- Devices aren't trusted, but the driver is, since it can use all of memory anyway. So nothing
  limits what it costs the host:
  - The page table's hash has no secret, and addresses can be chosen to collide in it. 50,000
    mappings that are 1,134,903,170 × 256 KiB apart take over 4 s in all, where 256 KiB apart they
    take 13 ms. Ending them is slowed too, by `unmap` or by taking them back.
  - A mapping's size has no limit, and it may list the same memory any number of times. If that
    comes to 2^63 bytes, `map` panics, and far smaller ones can use up the host's memory.
