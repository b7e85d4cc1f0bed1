# gatekeeper

An address translation unit (an IOMMU) for simulated devices, as a Stet package. Each device has
its own page table and its own cache of translations. A driver lends it scattered buffers, which it
sees as one continuous range at an address that the driver chooses. Whole pages are mapped in
place, and a buffer's partial pages go through bounce pages. Any other transfer is a fault.

Add it to a project, where DIR is this folder:

    stet add DIR local/gatekeeper

```stet
import local/gatekeeper { Buffer, Gatekeeper, page_size }

fn main() {
  var gate = Gatekeeper.new(16)  // The memory has 16 pages of 4,096 bytes.
  nic = gate.attach()

  header = Buffer { address: 100, size: 6 }  // This shares its page, so it's bounced.
  body = Buffer { address: 8 * page_size, size: page_size }  // This is mapped in place.
  packet = gate.map(nic, 0x8000, [header, body], :write_only)

  gate.device_write(nic, 0x8000, "HEADERbody")
  gate.device_write(nic, 0x7fff, "stray") catch _ {}

  gate.unmap(packet)
  Console.print(gate.memory()[100..106].utf8_lossy())
  for fault in gate.take_faults(nic).records { Console.print("{fault}") }
}
```

    HEADER
    device 0 tried to write 5 bytes at 0x7fff, but byte 0 isn't mapped

| Call | What it does |
|-|-|
| `Gatekeeper.new(pages)` | Makes a machine with that much zeroed memory. |
| `memory()` | Returns the owner's view of memory, to read or change in place. |
| `attach(max_faults = none)` | Adds a device, which can't reach anything yet. |
| `map(device, address, buffers, access)` | Lends buffers as `:read_only`, `:write_only` or `:read_write`, or fails with a `MapError`. Nothing has to be aligned. |
| `sync(mapping)` | Brings the bounced bytes up to date, in both directions. |
| `unmap(mapping)` | Clears the device's translations, copies back what it wrote, and hands the pages back. |
| `device_read(device, address, edit into)`, `device_write(device, address, bytes)` | Makes a transfer as the device, or fails with a `Fault` and moves nothing. |
| `take_faults(device)` | Returns the device's fault records, and clears them. |
| `is_page_lent(page)`, `bounce_pages_in_use(device)` | Say what's still on loan. |

Bounced bytes cross only at `map`, `sync` and `unmap`. So call `sync` or `unmap` before you read
what a device wrote, and `sync` after you change a buffer that it will read.

Whoever holds the `Gatekeeper` can use all of memory, so give a device's code only closures that
make its transfers, as demo/main.stet does:

    stet build demo/main.stet -o tmp/demo && tmp/demo

## Speed
These times are from bench/main.stet, on one core. Mapping takes time for each page and for each
bounced byte that the device may read, but never copies a whole page.

| Job | Time |
|-|-:|
| Map and unmap one page | 60 ns |
| Map and unmap a bounced 1,500-byte packet | 85 ns |
| Map and unmap 1 GiB, as one buffer | 0.6 ms |
| Map and unmap 1 GiB, as 262,144 scattered pages | 5 ms |
| Read or write 64 bytes, with a remembered translation | 8 ns |
| Write 1 MiB (a plain copy takes 23 µs) | 25 µs |

## What's proved
- A device's write changes only bytes of memory that are lent to that device for writing. So does
  copying back, at a `sync` or an `unmap`.
- Each byte that a device reads comes from a byte of memory that's lent to it for reading, or from
  one of its own bounce pages. What those pages show it is only tested.
- `map` lends exactly the buffers that it's given, with the access that it's given, and `unmap` ends
  exactly that loan. A refused `map` changes nothing.
- Whole, aligned pages aren't bounced: a mapping bounces no more bytes than its buffers have in
  partial pages.
- A device never remembers a translation that its page table has lost. `unmap` clears a mapping's
  translations before it hands anything back, and once `is_page_lent` is false, no device remembers
  a translation to that page.
- A transfer fails exactly when the page table forbids one of its bytes. It then moves nothing, and
  adds one fault to the device's records, or to its count of dropped ones.

## What's only tested
- The buffers appear end to end at the chosen address, and the range stops at their last byte.
- A bounce page shows a device only its mapping's bytes. What it writes reaches the right place in
  the buffer, and copying back leaves the buffer's other bytes alone.
- Which mappings are refused, what a fault record says, and that every page does get handed back.

The tests compare all of that with a byte-by-byte model on random runs, and test/large.stet tries a
1 GiB mapping and 200,000 small ones. The proofs are about calls that return. Some of the package's
own indexes and sums are checked at run time, and would panic if it had a bug.
