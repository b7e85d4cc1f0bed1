# gatekeeper

This Stet package keeps simulated devices, such as network cards and disks, out of the memory that
they haven't been lent. It's for simulators, and does the job of a real machine's IOMMU.

A driver lends a device some scattered buffers, and the device sees them as one continuous range at
an address that the driver chooses. That loan is called a *mapping*. Any read or write outside the
device's mappings moves nothing, and is recorded as a *fault*.

Memory is made of pages of 4,096 bytes. Where the buffers cover a whole page, the device uses it in
place, with no copying. Where they cover only part of one, the rest may hold someone else's data.
The device then gets a *bounce page*, which is a temporary page outside the machine's memory that
stands in for just the lent bytes. Those *bounced* bytes are copied between the two.

## Lending buffers to a device
Add the package to your project, where DIR is this folder:

    stet add DIR local/gatekeeper

This program lets a network card receive a packet into two buffers:

```stet
import local/gatekeeper { Buffer, Gatekeeper, page_size }

fn main() {
  var gate = Gatekeeper.new(16)  // The memory has 16 pages.
  nic = gate.attach()

  header = Buffer { address: 100, size: 6 }  // This shares its page, so it's bounced.
  body = Buffer { address: 8 * page_size, size: page_size }  // This is mapped in place.
  packet = gate.map(nic, 0x8000, [header, body], :write_only)

  gate.device_write(nic, 0x8000, "HEADERbody")
  gate.device_write(nic, 0x7fff, "stray") catch _ {}

  gate.unmap(packet)  // This copies the header back.
  Console.print(gate.memory()[100..106].utf8_lossy())
  for fault in gate.take_faults(nic).records { Console.print("{fault}") }
}
```

It prints:

```text
HEADER
device 0 tried to write 5 bytes at 0x7fff, but byte 0 isn't mapped
```

Call `sync` or `unmap` before you read what a device wrote, and call `sync` after you change a
buffer that it will read. Whoever holds the `Gatekeeper` can use all of memory, so give a device's
code only closures that make its transfers, as demo/main.stet does.

If a device hangs, `reset` takes back all that it has. Its entries say what to `map` again or to
free, and the old mappings are refused from then on. Another device may have been lent the same
bytes, so call `reclaim` on memory before you reuse it.

| Call | What it does |
|-|-|
| `Gatekeeper.new(pages)` | It makes a machine with that much zeroed memory. |
| `memory()` | It returns the owner's view of memory, to read or change in place. |
| `attach(max_faults = 1024)` | It adds a device. Once that many fault records are waiting, later faults are only counted. |
| `map(device, address, buffers, access)` | It lends buffers as `:read_only`, `:write_only` or `:read_write`, or fails with a `MapError`. Nothing has to be aligned. |
| `sync(mapping)` | It brings the bounced bytes up to date, in both directions. |
| `set_access(mapping, access)` | It gives the whole mapping another access. Every copy of the `Mapping` stays usable. |
| `unmap(mapping)` | It copies back what the device wrote, and ends the mapping. |
| `device_read(device, address, edit into)`, `device_write(device, address, bytes)` | They make a transfer as the device, or fail with a `Fault`. |
| `take_faults(device)` | It returns the device's fault records and how many were dropped, and clears both. |
| `list(device)` | It returns an entry for each of the device's mappings, in order of address. An entry is a `Holding`, with the `mapping`, its `access` and its `buffers`. |
| `holders(start, size)` | It returns an entry for each mapping that has a byte of that range of memory, in order of device number and then of address. |
| `reclaim(start, size)` | It unmaps each of those in that order, whole, and returns their entries. |
| `reset(device)` | It does the same for the device's list. The device stays attached. |
| `detach(device)` | It resets the device for good, and frees all that it had but its fault records. |
| `is_page_lent(page)`, `bounce_pages_in_use(device)` | They say what's still on loan. |

NOTES.md has the rules for unusual cases.

## Limits
- While a mapping is writable, the device's bounced write wins over the owner's. So `sync` before
  you change bytes that a device may have written.
- `holders` may look at every live mapping if the range has a lent page.
- Taking mappings back takes time for their size, so 200,000 large ones may need over a second.
- A program that goes back to a saved copy of the machine must go back to the mappings that it had
  then, since a later one may match another buffer.
- `reclaim` keeps an index, so one call may take time for all that was lately mapped.
- A fault record takes 40 bytes. With `max_faults: none` there's no limit on them, and a device that
  keeps straying can fill the memory of the host, which is the computer that runs the simulation.
- `Gatekeeper.new` stops the program if the host won't grant the memory's whole size. By default,
  Linux refuses more than its memory and swap together.

## Speed
These times are from bench/main.stet and test/repeated_calls.stet, on a shared 2.1 GHz Xeon.

| Job | Time |
|-|-:|
| Map and unmap one page, or a bounced 1,500-byte packet | 30 to 60 ns |
| Map and unmap 1 GiB of scattered pages | 2 ms |
| Read or write 64 bytes of a page that was lately used | 7 ns |
| Write 1 MiB (a plain copy takes 44 µs) | 48 µs |
| Reclaim 200,000 lent pages in turn | 100 ms |

## What's proved
`stet prove` proves these rules for every input, byte by byte, from the claims in gatekeeper.stet
and src/.

- **Starting.** A new memory is all zeros, and a new device can reach nothing.
- **Mapping.** `map` succeeds exactly when the device isn't detached, the buffers are in memory and
  aren't all empty, and the range neither runs past the last address nor shares a page of the
  device's addresses with another mapping. A refusal gives a true reason, and changes nothing.
  Otherwise the buffers appear end to end with the given access, and no other address or device is
  affected. A page is in place if all of its bytes are listed together and in order, and every other
  byte is bounced.
- **Transfers.** A read or a write succeeds exactly when each of its bytes is lent to that device
  for that use, and it reads or changes just those bytes. A stray one moves nothing, and its fault
  names the first bad byte and what's wrong with it. Each fault is kept until it's taken, or is
  counted as dropped if `max_faults` are waiting.
- **Copying in.** A device reads bounced bytes from a copy, which its own writes change. The copy is
  taken at `map`, at `sync`, and when a write-only mapping becomes readable. Becoming readable keeps
  the writes that have yet to be copied back.
- **Copying back.** The bounced bytes that a device wrote reach its buffers once, when the mapping
  is next synced, ended or made read only. They replace whatever is there, and no other byte of
  memory changes. A read-only mapping has nothing to copy back.
- **Setting access.** The whole mapping gets the new access, and keeps its address and its buffers.
  Nothing else changes, apart from the copying above.
- **Handing back.** A mapping lasts until it's unmapped or taken back. Its addresses then lead
  nowhere, and `sync`, `unmap` and `set_access` refuse it and change nothing. `is_page_lent` is true
  exactly while some device has a byte of the page. Each device has a cache of its translations,
  which is never out of date, and loses a mapping's pages before any of them is handed back.
- **Listing.** `list` and `holders` give each mapping that they should once, in order, and no other.
  An entry has the current access, and the buffers in order, with empty ones left out and neighbors
  joined. `holders` and `reclaim` fail with `OutsideMemory` for just the ranges that aren't inside
  memory, and then change nothing.
- **Taking back.** `reclaim`, `reset` and `detach` end just the mappings that `holders` or `list`
  would have given, and keep every device's faults and limit. If two of those wrote the same bounced
  byte, the later entry's value is kept. No device can then reach a reclaimed range until it's
  mapped again, and a reset device has nothing mapped.
- **Detaching.** A detached device never has a mapping again, and its number isn't used again.
  `:detached` is the reason for each of its later refusals and faults, and for no other device's.
  `reclaim`'s index keeps no note of its mappings.
- **The host's memory.** No two mappings share room in the bounce pages, and a mapping's room is
  released when it ends. A device's table of mappings only grows when it's full of live ones.
- **Finishing.** No call loops forever, and `holders` never panics. Transfers, `sync`, `unmap`,
  `set_access`, `list`, `reclaim`, `reset` and `detach` can't panic once they've found their device,
  unless its count of dropped faults reaches 2^63, or `reclaim`'s index reaches 2^48 notes.

Apart from the last, those rules are about calls that return. None covers a call's time, or running
out of the host's memory.

`stet prove` also reports three conditions, none of which asks anything of your program. One is
about "the code that importers hand over" to `unmap`, which runs no such code. The other two are
about the closures that `map` and `set_access` give to the page table. Its proofs hold for just
those closures, in calls where they don't panic, and an importer can't pass any other.

## What's only tested
- `map` doesn't panic, short of the sizes in NOTES.md. Nor does finding a device, unless the
  `Gatekeeper` has none of that number.
- `max_faults` is 1,024 by default, errors have the right messages, and a mapping that's wrong in
  several ways is refused for the first of them in `MapError`, unless its device is detached.
- `bounce_pages_in_use` and `Mapping.bounced_size` give the right counts, in entries too. It's
  proved that `map` reports no more bounced bytes than the buffers have in partial pages.
- If a mapping lists a bounced byte twice and the device writes both, the value at the later address
  is kept. It's proved that one of them is.
- Repeated calls don't use more and more of the host's memory, and released room is used again.
  Apart from its faults, a detached device holds no more than a new one.
- Ended mappings and detached devices don't slow `list`, `holders`, `reclaim` or `reset`. Live
  mappings of other memory don't slow `set_access`, or `reclaim` over many calls.
- Listing, changing or taking back 200,000 mappings of up to 8 pages takes under a second, and so
  does detaching 100,000 devices. Copying back keeps to a second for 200,000 buffers of 1,500 bytes,
  for each of six patterns of writes.

The tests also compare the whole package with a plain, byte-by-byte model, on random runs.
`stet test --scripts` runs them all, along with the example above and the trials at full size.
