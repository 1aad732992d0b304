# The bytes of a save
This page is for a program that reads or writes saves without this package.

Every number is little-endian, on every machine. Only the reading is signed, in two's complement. A tick's *age* is how many ticks came after it, so the latest has age 0.

| Offset | Bytes | What |
|-:|-:|-|
| 0 | 3 | `BEE` in ASCII |
| 3 | 1 | The version, which is 1 |
| 4 | 4 | k, for an error of 1 in k |
| 8 | 8 | The window |
| 16 | 8 | The reading |
| 24 | 8 | The number of bees in all the buckets |
| 32 | 8 | The latest 63 ticks: bit n is set if the tick of age n had a bee, even outside the window. Bit 63 is 0. |
| 40 | 4 | The CRC-32 of the slots, which are all the bytes from 48 to the save's end |
| 44 | 4 | The CRC-32 of bytes 0 to 43 |
| 48 | slots × width | The slots, each with the age of a bucket's newest bee |

The CRC-32 is that of zlib and PNG: the polynomial is 0xedb88320 with the low bit first, and it starts and ends with an xor by 0xffffffff. It gives 0xcbf43926 for `123456789`. A slot's width is 2 bytes in a window of up to 2^16 ticks, 4 up to 2^32, and 8 beyond that.

The slots are for buckets of 1 bee, then 2, then 4 and so on, with the newest first. This Python works out how many slots there are, and the size of the bucket in each:

```python
def slot_count(window, k):
    slots, room, size, keep = 0, window, 1, k
    while room > (keep + 1) * size:
        slots, room = slots + keep + 1, room - keep * size
        size, keep = size * 2, (k + 1) // 2
    return slots + (room + size - 1) // size

def bucket_sizes(bees, k):
    sizes, left, size, keep = [], bees, 1, k
    while left > keep + 1:
        extra = (left - keep) % 2
        sizes += [size] * keep + [size * extra]
        left, size, keep = (left - keep) // 2, size * 2, (k + 1) // 2
    return sizes + [size] * left
```

Where a size is 0, the slot has no bucket of its own, and repeats the age in the next one. The slots after the last size hold 0. To estimate a span, add up the buckets whose ages are less than the span, take off half of the oldest of those (rounded down), and cut that down to the span.

A save is impossible unless all of these hold:
- The window is from 1 to 2^63 - 1. k is from 2 to the window (or both are 1), and at most 2^32 - 2.
- There are fewer than 2^62 bees, and fewer than the window plus the size of bucket that the last slot is for. The slots that have no bucket are as above, and so is bit 63.
- Each bucket's age is less than the window, and exceeds that of the bucket before it by at least that one's size.
- The latest ticks agree with the buckets. Those that are in the window have no more bees than the buckets do. If a bucket's age is under 63, that bit is set, and the set bits below it are as many as the bees in newer buckets. For any other bucket, the bees in newer ones are at least as many as the set bits, and at most `age - 63` more.
