# gatekeeper

An address translation unit (an IOMMU) for simulated devices, as a Stet package. Each device has
its own page table and its own cache of translations. A driver lends it scattered buffers, which it
sees as one continuous range at an address that the driver chooses. Whole pages are mapped in
place, and a buffer's partial pages go through bounce pages. Any other transfer is a fault.

Add it to a project, where DIR is this folder:

    stet add DIR local/gatekeeper

```stet
import local/gatekeeper { Buffer, Gatekeeper, page_size }

fn main() {
  var gate = Gatekeeper.new(16)  // The memory has 16 pages of 4,096 bytes.
  nic = gate.attach()

  header = Buffer { address: 100, size: 6 }  // This shares its page, so it's bounced.
  body = Buffer { address: 8 * page_size, size: page_size }  // This is mapped in place.
  packet = gate.map(nic, 0x8000, [header, body], :write_only)

  gate.device_write(nic, 0x8000, "HEADERbody")
  gate.device_write(nic, 0x7fff, "stray") catch _ {}

  gate.unmap(packet)
  Console.print(gate.memory()[100..106].utf8_lossy())
  for fault in gate.take_faults(nic).records { Console.print("{fault}") }
}
```

    HEADER
    device 0 tried to write 5 bytes at 0x7fff, but byte 0 isn't mapped

| Call | What it does |
|-|-|
| `Gatekeeper.new(pages)` | Makes a machine with that much zeroed memory. |
| `memory()` | Returns the owner's view of memory, to read or change in place. |
| `attach(max_faults = 1024)` | Adds a device, which can't reach anything yet. |
| `map(device, address, buffers, access)` | Lends buffers as `:read_only`, `:write_only` or `:read_write`, or fails with a `MapError`. Nothing has to be aligned. |
| `sync(mapping)` | Brings the bounced bytes up to date, in both directions. |
| `set_access(mapping, access)` | Gives the whole mapping another access. It's still the same mapping, so every copy of it stays usable. |
| `unmap(mapping)` | Clears the device's translations, copies back what it wrote, and hands the pages back. |
| `list(device)` | Returns the device's live mappings in order of address. Each entry is a `Holding`, with the `mapping`, its `access` and its `buffers`. |
| `holders(start, size)` | Returns an entry for each mapping that has a byte of that range of memory, in order of device number and then of address, or fails with `OutsideMemory`. |
| `reclaim(start, size)` | Unmaps each of those in that order, whole, and returns their entries. |
| `reset(device)` | Unmaps each of the device's mappings in order, and returns their entries. The device stays attached, and keeps its faults. |
| `detach(device)` | Resets the device, and frees all that it had but its fault records. Nothing can be mapped to it again, and its transfers are faults. |
| `device_read(device, address, edit into)`, `device_write(device, address, bytes)` | Makes a transfer as the device, or fails with a `Fault` and moves nothing. |
| `take_faults(device)` | Returns the device's fault records and how many were dropped, and clears both. |
| `is_page_lent(page)`, `bounce_pages_in_use(device)` | Say what's still on loan. |

Bounced bytes reach the device at `map` and `sync`. They reach their owner at `sync`, when their
mapping turns read only, and when it ends. So call `sync` or `unmap` before you read what a device
wrote, and `sync` after you change a buffer that it will read.

When `set_access` makes a mapping read only, what the device has written is copied back there and
then, and the mapping changes no more memory while it stays read only. No other change of access
touches memory. When a write-only mapping becomes readable, the device sees what it has written, and
elsewhere what the buffers held at that moment.

By default a device keeps at most 1,024 fault records. The earliest are kept, later ones are counted
as dropped, and taking the records makes room again. Give `attach` any other `max_faults`, or
`max_faults: none` for no limit. A record takes 40 bytes, so with no limit a device that keeps
straying can fill the host's memory.

Whoever holds the `Gatekeeper` can use all of memory, so give a device's code only closures that
make its transfers, as demo/main.stet does:

    stet build demo/main.stet -o tmp/demo && tmp/demo

## Recovering from a hung device
A driver needs no record of its own of what it has lent. `reset` takes everything back, and its
entries say what to lend again once the device has restarted, or what to free.

```stet
import local/gatekeeper { Buffer, Gatekeeper }

fn main() {
  var gate = Gatekeeper.new(16)
  nic = gate.attach()
  _ = gate.map(nic, 0x8000, [Buffer { address: 100, size: 6 }], :write_only)
  gate.device_write(nic, 0x8000, "HEA")  // The card hangs partway through a packet.

  // What it wrote is copied back, and it can reach nothing more.
  ended = gate.reset(nic)
  Console.print(gate.memory()[100..103].utf8_lossy())

  // The old mappings are refused from now on, so use the ones that `map` returns, or `list`.
  for entry in ended {
    _ = gate.map(nic, entry.mapping.address, entry.buffers, entry.access)
  }

  // If the card hangs again or is unplugged, give it up for good.
  for entry in gate.detach(nic) {
    for buffer in entry.buffers {
      Console.print("{buffer.size} bytes at {buffer.address} are back")
    }
  }

  gate.device_write(nic, 0x8000, "stray") catch fault { Console.print("{fault}") }
}
```

    HEA
    6 bytes at 100 are back
    device 0 tried to write 5 bytes at 0x8000, but it has been detached

Another device may have been lent the same bytes, so call `reclaim` on memory before you reuse it.

## Limits
- While a mapping is writable, the device's bounced write wins over the owner's. So `sync` before
  you change bytes that a device may have written.
- `holders` may look at every live mapping if the range has a lent page.
- Taking mappings back takes time for their size, so 200,000 large ones may need over a second.
- A program that goes back to a saved copy of the machine must go back to the mappings that it had
  then, since a later one may match another buffer.

## Speed
bench/load.stet has a network card, a disk and an accelerator share 1 GiB of memory, and make 57
million transfers. It takes about 10 s on one core of a shared 2.1 GHz Xeon, most of it waiting for
the host's memory, and needs 21 MiB beyond the simulated 1 GiB.

These times are from bench/main.stet, on the same machine. Mapping takes time for each page and for
each bounced byte that the device may read, but never copies a whole page. It's quickest for aligned
pages, and for one or two buffers that come to less than a page.

| Job | Time |
|-|-:|
| Map and unmap one page | 60 ns |
| Map and unmap a bounced 1,500-byte packet, to receive | 30 ns |
| The same, to send | 60 ns |
| Map and unmap three small buffers | 170 ns |
| Map and unmap 1 GiB, as one buffer | 0.8 ms |
| Map and unmap 1 GiB, as 262,144 scattered pages | 2 ms |
| Set the access of one page, alone or among 200,000 mappings | 20 ns |
| Set the access of 1 GiB | 0.2 ms |
| Read or write 64 bytes, with a remembered translation | 7 ns |
| Write 1 MiB (a plain copy takes 44 µs) | 48 µs |

These are from test/many_mappings.stet and test/repeated_calls.stet, with 200,000 live mappings.
Larger mappings take longer: with 1 MiB in each, `list` takes 0.25 s and `detach` 0.9 s.

| Job | Time |
|-|-:|
| Reclaim a page that isn't lent | 6 ns |
| Reclaim a byte that 782 of the mappings have | 2 ms |
| Reclaim each in turn, if they're of a page | 100 ms |
| List them, or detach their device, if they're of 16 bytes | 25 ms |
| Reset a device whose mappings are of every shape, and have been written to | 160 ms |
| Reset one that has written every other byte of 1,500 in each | 240 ms |

`holders` and `reclaim` look at no mapping if none of the range's pages is lent. Otherwise `reclaim`
looks at a new mapping in up to eight calls, and the last of those files it in an index. So one call
may take time for all that was lately mapped, but over many calls the other mappings only cost a
search of the index, for each power of two among their buffers' sizes. Reclaiming 200,000 buffers in
no order takes 0.25 s if they're pages, and 1.1 s if they have every size from 1 byte to 16 KB.

A memory of up to 2 GiB is claimed from the host when it's made, which takes 0.2 s for each GiB, so
that it gets huge pages. A larger one is claimed as it's used, and is slower to reach. The host
still has to agree to its whole size, and `Gatekeeper.new` stops the program if it doesn't. By
default, Linux refuses more than its memory and swap together.

## What's proved
These rules hold byte by byte, for bounced bytes as well as those that are mapped in place. The
claims on each call are in gatekeeper.stet, and their terms are defined in src/device_terms.stet,
src/lent_byte.stet and src/ledger.stet.

**Starting**
- A new memory is all zeros, and a new device can reach nothing.

**Mapping**
- `map` accepts every valid mapping: its device isn't detached, its buffers are in memory and aren't
  all empty, it doesn't run past the last address, and it shares no page of the device's addresses
  with another. Any other is refused for a reason that's true of it, and changes nothing.
- The buffers then appear end to end at the chosen address, with the given access. No other address,
  and no other device, is affected.
- A whole, aligned page is mapped in place if its bytes are listed together and in order. Every
  other byte is bounced.

**Transfers**
- A read or a write succeeds exactly when each of its bytes is lent to that device for that use.
- A read gives the lent bytes, and never a neighbor's or what an earlier mapping left behind.
- A bounced byte is read from a copy, which is taken at `map`, at `sync`, and when a write-only
  mapping becomes readable. The device's own writes change that copy, and becoming readable keeps
  those that have yet to be copied back.
- A write changes just the bytes that are mapped at its addresses.
- A stray transfer moves nothing. Its fault names the first bad byte and what's wrong with it.
- Each fault is either kept until it's taken or, if `max_faults` are waiting, counted as dropped.
  So a device never has more records waiting than that.

**Copying back**
- What a device wrote to a mapping's bounced bytes reaches its buffers at the next `sync` or
  `unmap`, or when the mapping turns read only, and only once. It replaces whatever has been put in
  those bytes since.
- Those calls change no other byte of memory, so they never copy back what an earlier mapping left
  behind.
- A read-only mapping has nothing to copy back, so syncing or ending it changes no byte of memory.

**Setting access**
- `set_access` succeeds for just the mappings that `sync` does, and the whole mapping then has the
  new access. If it fails, or the mapping has that access already, nothing changes.
- The mapping keeps its address and its buffers, the same bytes are bounced, and nothing that the
  device wrote is lost.
- Memory changes only if the mapping turns read only. Another mapping that has those bytes in place
  then sees them.
- Otherwise every other mapping is as it was. So are the pages that are lent, `bounce_pages_in_use`
  and the fault records.

**Handing back**
- A mapping lasts until it's unmapped or taken back. Its addresses are then unmapped, and every
  later `sync`, `unmap` or `set_access` refuses it.
- Those three only act on a mapping with the same device number, address and size as the `Mapping`
  that they're given. One from another `Gatekeeper` can match, so it isn't always refused.
- `is_page_lent` is true exactly while some device has a byte of that page.
- A device never remembers a translation that its page table no longer has. `unmap` clears a
  mapping's translations before it hands any page back, and once `is_page_lent` is false, no device
  remembers a translation to that page.

**Listing**
- `list` gives each of a device's live mappings once, in order, and no other. `holders` does the
  same for the mappings that have a byte of the range.
- An entry has its mapping's current access, and its buffers in order, with empty ones left out and
  neighbors joined.
- `holders` and `reclaim` refuse just the ranges that aren't inside memory, and then change nothing.

**Taking back**
- `reclaim`, `reset` and `detach` return what `holders` or `list` would have, and end just those
  mappings. Other mappings, and every device's faults and limit, are as they were.
- Memory gets what was written to those mappings' bounced bytes, and nothing else. If two wrote the
  same byte, the later entry's value is kept.
- After `reclaim`, no device can read the range, write it or have anything copied back to it, until
  it's mapped again.
- After `reset` or `detach`, the device has nothing mapped.
- A detached device stays detached, never has a mapping again, and its number isn't used again.
  `:detached` is the reason for each of its later refusals and faults, and for no other device's.

**The host's memory**
- No two mappings share room in the bounce pages, and a mapping's room is released when it ends.
- A device's table of mappings only grows when it's full of live ones, so those that have ended
  don't pile up in it. That nothing else piles up, as in `reclaim`'s index, is only tested.

**Finishing**
- No call loops forever.
- `holders` never panics.
- Transfers, `sync`, `unmap`, `set_access`, `list`, `reclaim`, `reset` and `detach` can't panic once
  they've found their device, unless its count of dropped faults reaches 2^63, or `reclaim`'s index
  reaches 2^48 entries. Finding the device is only tested, and panics if this `Gatekeeper` has none
  of that number.

### Where the proofs stop
- Apart from those under Finishing, the rules are about calls that return. None covers a call's
  time, or running out of the host's memory.
- `stet prove` reports three conditions. None of them asks anything of a program that imports the
  package:
  - *"If the code that importers hand over keeps to it"* is about the order of `unmap`'s steps.
    `unmap` takes no closure and uses no port, so it runs none of an importer's code.
  - *"Only for the closures and arguments that this program passes"* is about `insert` and `replace`
    in `AddressSpace` and `PageTable`, and the claims that rest on them. They're proved for the
    closures that `map` and `set_access` pass, and an importer can't pass any other.
  - *"Assumed that the claim and the code that it calls return"* is about the same four functions.
    Their claims say nothing of a call in which that closure panics.

## What's only tested
- `map` doesn't panic, short of buffers that add up to far more than a host could map (see
  NOTES.md). Its indexes and sums are checked at run time.
- `max_faults` is 1,024 if it's left out.
- Which reason a refusal gives, if several are true and the device isn't detached.
- An entry's mapping has the same `bounced_size` as the original, before and after `set_access`.
- `set_access` takes no longer for there being more mappings, and calling it over and over doesn't
  use more and more of the host's memory.
- A detached device holds no more of the host's memory than a new one, apart from its faults. What
  `reclaim`'s index had for it is freed then too, unless other devices have about as much there.
- With 200,000 live mappings, listing or taking them back takes under a second, and so does
  reclaiming a page that isn't lent a million times. So does reclaiming each in turn. The tests'
  mappings have up to 8 pages.
- Ended mappings and detached devices don't slow `list`, `holders`, `reclaim` or `reset`. Over many
  calls, nor do live mappings of other memory slow `reclaim`, beyond the search of its index.
- Syncing, ending or setting the access of 200,000 buffers of 1,500 bytes takes under a second,
  whichever bytes were written. That's tried in full for one reset, and otherwise as a rate.
- Which value a bounced byte gets, if a mapping lists it twice and the device writes both. That it
  gets one of them is proved.
- The counts in `bounce_pages_in_use` and `Mapping.bounced_size`. That the second is no more than
  the buffers have in partial pages is proved.
- Released room in the bounce pages is used again, and errors have the right messages.
- Mapping and unmapping the same buffers over and over doesn't use more and more of the host's
  memory. The tests count the bytes that are allocated, for each shape of mapping and each access.

The tests also compare the whole package with a byte-by-byte model, on random runs and on a card's
and a disk's everyday work. test/large.stet tries a 1 GiB mapping and 200,000 small ones, and
test/load.sh checks the whole load's answer.
