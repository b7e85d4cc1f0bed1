# Reviews

## 2027-01-07, at f3c160e
**No bug found.** Three gaps are below, for the owner to decide.

### What was tried
- README.md's two examples, in a new project after `stet add`, and the demo.
- 1.4 million random calls on the built package, against a new byte-by-byte model in Python. Every
  answer, message and byte that was compared agreed. They had all of the calls, memories of 1 to 100
  pages, up to 12 buffers that overlap, touch, are empty or have extreme numbers, the first and last
  addresses, ended mappings, detached devices and small limits on faults.
- A memory of no pages, a 5 GiB unaligned mapping near the last address, a mapping of a million
  one-byte buffers, and one page lent 1,000 times. All gave the right answers.
- Up to 200,000 mappings, spaced by each power of two from 2^12 to 2^55 and of ten from 10^4 to
  10^14. Mapping and resetting them never took over 0.2 s.
- 10 million rounds of mapping at a new address, setting the access, writing, straying and ending
  the mapping. They took no more of the host's memory than 1,000 rounds.

### For the owner to decide
1. **A mapping that has been made read only can still overwrite newer bytes.** Lend (4096, 6) write
   only, have the device write "DEVICE", and set it to read only. The owner then puts "OWNER!" there
   and calls `sync`, to send it on. Memory and the device both have "DEVICE", with no warning. With
   the whole page lent, both have "OWNER!", so the answer depends on the buffer's alignment. What a
   second device writes and unmaps in the meantime is lost in the same way. NOTES.md gives this
   rule, and a `sync` straight after `set_access` avoids it. Should a driver have to remember that?
2. **Reclaiming lent pages one at a time takes quadratic time.** Lend each of N pages as a mapping
   of its own, and call `reclaim` on each page in turn. That takes 0.9 s for 25,000 pages, 7 s for
   50,000 and 105 s for 200,000. README.md says that each such call looks at every mapping, to keep
   `map` and `unmap` fast. An allocator that frees a hung device's pages before it calls `reset`
   would meet this. Is that the right trade?
3. **With 200,000 mappings, taking them back can take over the second that was asked for,** and a
   device can cause that. If it writes every other byte of its buffers, `reset` takes 2.3 s with
   1,500 bytes in each, and 6.3 s with 4,000. Written in full, they take 0.1 s and 0.2 s. With 4 MiB
   of whole pages in each mapping, `detach` takes 1.3 s. Should the second hold for these too?
