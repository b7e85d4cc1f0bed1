# gatekeeper

An address translation unit (an IOMMU) for simulated devices, as a Stet package. Each device has
its own page table and its own cache of translations. A driver lends it scattered buffers, which it
sees as one continuous range at an address that the driver chooses. Whole pages are mapped in
place, and a buffer's partial pages go through bounce pages. Any other transfer is a fault.

Add it to a project, where DIR is this folder:

    stet add DIR local/gatekeeper

```stet
import local/gatekeeper { Buffer, Gatekeeper, page_size }

fn main() {
  var gate = Gatekeeper.new(16)  // The memory has 16 pages of 4,096 bytes.
  nic = gate.attach()

  header = Buffer { address: 100, size: 6 }  // This shares its page, so it's bounced.
  body = Buffer { address: 8 * page_size, size: page_size }  // This is mapped in place.
  packet = gate.map(nic, 0x8000, [header, body], :write_only)

  gate.device_write(nic, 0x8000, "HEADERbody")
  gate.device_write(nic, 0x7fff, "stray") catch _ {}

  gate.unmap(packet)
  Console.print(gate.memory()[100..106].utf8_lossy())
  for fault in gate.take_faults(nic).records { Console.print("{fault}") }
}
```

    HEADER
    device 0 tried to write 5 bytes at 0x7fff, but byte 0 isn't mapped

| Call | What it does |
|-|-|
| `Gatekeeper.new(pages)` | Makes a machine with that much zeroed memory. |
| `memory()` | Returns the owner's view of memory, to read or change in place. |
| `attach(max_faults = none)` | Adds a device, which can't reach anything yet. |
| `map(device, address, buffers, access)` | Lends buffers as `:read_only`, `:write_only` or `:read_write`, or fails with a `MapError`. Nothing has to be aligned. |
| `sync(mapping)` | Brings the bounced bytes up to date, in both directions. |
| `unmap(mapping)` | Clears the device's translations, copies back what it wrote, and hands the pages back. |
| `device_read(device, address, edit into)`, `device_write(device, address, bytes)` | Makes a transfer as the device, or fails with a `Fault` and moves nothing. |
| `take_faults(device)` | Returns the device's fault records, and clears them. |
| `is_page_lent(page)`, `bounce_pages_in_use(device)` | Say what's still on loan. |

Bounced bytes cross only at `map`, `sync` and `unmap`. So call `sync` or `unmap` before you read
what a device wrote, and `sync` after you change a buffer that it will read.

Whoever holds the `Gatekeeper` can use all of memory, so give a device's code only closures that
make its transfers, as demo/main.stet does:

    stet build demo/main.stet -o tmp/demo && tmp/demo

## Speed
bench/load.stet has a network card, a disk and an accelerator share 1 GiB of memory, and make 57
million transfers. It takes about 10 s on one core of a shared 2.1 GHz Xeon, most of it waiting for
the host's memory, and needs 21 MiB beyond the simulated 1 GiB.

These times are from bench/main.stet, on the same machine. Mapping takes time for each page and for
each bounced byte that the device may read, but never copies a whole page. It's quickest for aligned
pages, and for one or two buffers that come to less than a page.

| Job | Time |
|-|-:|
| Map and unmap one page | 60 ns |
| Map and unmap a bounced 1,500-byte packet, to receive | 30 ns |
| The same, to send | 60 ns |
| Map and unmap three small buffers | 170 ns |
| Map and unmap 1 GiB, as one buffer | 0.8 ms |
| Map and unmap 1 GiB, as 262,144 scattered pages | 2 ms |
| Read or write 64 bytes, with a remembered translation | 7 ns |
| Write 1 MiB (a plain copy takes 44 µs) | 48 µs |

A memory of up to 2 GiB is claimed from the host when it's made, which takes 0.2 s for each GiB, so
that it gets huge pages. A larger one is claimed as it's used, and is slower to reach.

## What's proved
- A device's write changes only bytes of memory that are lent to that device for writing. So does
  copying back, at a `sync` or an `unmap`.
- Each byte that a device reads comes from a byte of memory that's lent to it for reading, or from
  its own bounce pages. What those pages show it is only tested.
- `map` lends exactly the buffers that it's given, with the access that it's given, and `unmap` ends
  exactly that loan. A refused `map` changes nothing.
- Whole, aligned pages aren't bounced: a mapping bounces no more bytes than its buffers have in
  partial pages.
- A device never remembers a translation that its page table has lost. `unmap` clears a mapping's
  translations before it hands anything back, and once `is_page_lent` is false, no device remembers
  a translation to that page.
- A transfer fails only if the page table forbids one of its bytes. It then moves nothing, and adds
  one fault to the device's records, or to its count of dropped ones.

## What's only tested
- Every transfer that the page table forbids does fail.
- The buffers appear end to end at the chosen address, and the range stops at their last byte.
- A bounce page shows a device only its mapping's bytes. What it writes reaches the right place in
  the buffer, and copying back leaves the buffer's other bytes alone.
- Which mappings are refused, what a fault record says, and that every page does get handed back.

The tests compare all of that with a byte-by-byte model, on random runs and on a card's and a disk's
everyday work. test/large.stet tries a 1 GiB mapping and 200,000 small ones, and test/load.sh checks
the whole load's answer. The proofs are about calls that return. Some of the package's own indexes
and sums are checked at run time, and would panic if it had a bug.
