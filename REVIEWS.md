# Reviews

## 2027-01-07, at f3c160e
**No bug found.** Three gaps are below, for the owner to decide.

### What was tried
- README.md's two examples, in a new project after `stet add`, and the demo.
- 1.4 million random calls on the built package, against a new byte-by-byte model in Python. Every
  answer, message and byte that was compared agreed. They had all of the calls, memories of 1 to 100
  pages, up to 12 buffers that overlap, touch, are empty or have extreme numbers, the first and last
  addresses, ended mappings, detached devices and small limits on faults.
- A memory of no pages, a 5 GiB unaligned mapping near the last address, a mapping of a million
  one-byte buffers, and one page lent 1,000 times. All gave the right answers.
- Up to 200,000 mappings, spaced by each power of two from 2^12 to 2^55 and of ten from 10^4 to
  10^14. Mapping and resetting them never took over 0.2 s.
- 10 million rounds of mapping at a new address, setting the access, writing, straying and ending
  the mapping. They took no more of the host's memory than 1,000 rounds.

### For the owner to decide
1. **A mapping that has been made read only can still overwrite newer bytes.** Lend (4096, 6) write
   only, have the device write "DEVICE", and set it to read only. The owner then puts "OWNER!" there
   and calls `sync`, to send it on. Memory and the device both have "DEVICE", with no warning. With
   the whole page lent, both have "OWNER!", so the answer depends on the buffer's alignment. What a
   second device writes and unmaps in the meantime is lost in the same way. NOTES.md gives this
   rule, and a `sync` straight after `set_access` avoids it. Should a driver have to remember that?
2. **Reclaiming lent pages one at a time takes quadratic time.** Lend each of N pages as a mapping
   of its own, and call `reclaim` on each page in turn. That takes 0.9 s for 25,000 pages, 7 s for
   50,000 and 105 s for 200,000. README.md says that each such call looks at every mapping, to keep
   `map` and `unmap` fast. An allocator that frees a hung device's pages before it calls `reset`
   would meet this. Is that the right trade?
3. **With 200,000 mappings, taking them back can take over the second that was asked for,** and a
   device can cause that. If it writes every other byte of its buffers, `reset` takes 2.3 s with
   1,500 bytes in each, and 6.3 s with 4,000. Written in full, they take 0.1 s and 0.2 s. With 4 MiB
   of whole pages in each mapping, `detach` takes 1.3 s. Should the second hold for these too?

## 2027-01-07, a second review, at 1e3ea7b
**One bug, of speed.** No wrong answer was found. Two more gaps are below, for the owner to decide.

### Bug: mappings that have ended go on slowing `reclaim`, `list` and `reset`
**Input.** Make a memory of 16 pages, with devices 0 and 1. For each i below 200,000, lend device 0
the buffer (16 × (i mod 256), 16) at i × 4,096, to read and write. Reset it, so that nothing is
lent. Then, 500,000 times, lend device 1 the buffer (4096, 4096) at 0x8000, and call
`reclaim(4096, 4096)`.

**The right answer.** The loop should take about 0.1 s, as it does if device 0 was never lent
anything, since there's never more than one live mapping. README.md ties the time of `reclaim` to
the mappings that there are, and NOTES.md's rule 9 says that ended ones don't pile up. NOTES.md lets
a reset device keep its spare room, but doesn't say that this costs time, or costs it to other
devices. The owner asked for 200,000 mappings, and `reset` is how README.md recovers a hung device.

**What it did.** The entries were right, but the loop took 184 s. It took 183 s if each of the
200,000 was ended by `unmap`. `list` and `reset` of the empty device 0 take 0.4 ms a call, where a
new device's `list` takes 9 ns. Detaching device 0 brings the speed back. But devices that have gone
have a cost too: after 200,000 have been attached and detached, one such `reclaim` takes 3.7 ms.

### What was tried
- Input built from a known answer, at a larger scale than before: 16 MiB cut into random pieces, and
  lent as one range of about 1,300 adjoining mappings, at address 0, across 2^32 and 2^63, and up to
  the last address. It was written across the joins, synced, given other accesses, read in one
  transfer and taken back. In 100 rounds on one device, all bytes and bounce counts were right, and
  so was a copy of the `Gatekeeper` that was made partway. Shorter runs passed in a `--dev` build,
  and in an importer's `stet release`.
- 1.1 million mappings with over 4 GiB of bounced bytes, and the end of a 16 GiB memory.
- Eight ways for an importer to forge a `Mapping` or a `DeviceId`, resize memory, or read into the
  `Gatekeeper`'s own memory. None compiles, and nor does a write straight from that memory.
- "The old calls get no slower": both benchmarks, before each of the last two tickets and now. The
  load takes 11.4 to 11.8 s in all three, in the same memory. Single calls differ by up to a
  quarter, but runs of one build can differ by more.
- 20 devices in turn, each detached with 200,000 mappings. The process went from 874 MiB to 43 MiB
  at the first detach, and had 54 MiB after the last.

### For the owner to decide
1. **One large, aligned mapping makes `reclaim` of any other lent page slow.** Lend device 0 the one
   buffer (65536, 2^30) at address 0, and run the bug's loop, with no earlier mappings. It takes
   187 s. With the same buffer at address 1, it takes 0.06 s. README.md says that larger mappings
   take longer, but also that `reclaim` looks at their buffers, and here there are only two. Should
   the usual, aligned way to lend a large region be 3,000 times slower?
2. **After going back to a saved copy, an old `Mapping` can act on another buffer.** Save
   `copy gate`, lend page 1 at 0x8000, and put the saved copy back. Lend page 2 at 0x8000, read
   only. Setting the first `Mapping` to read and write succeeds, and the device can then write page
   2. This is NOTES.md's rule on twins, but a simulator with checkpoints meets it with what looks
   like a single `Gatekeeper`. Should README.md tell it to restore its `Mapping`s too?
