# The format of a log
A log is entries one after another, so logs can be joined end to end.

An entry is these parts, in this order. A *number* has six bits in each byte, highest first, with 64
added to every byte but the last. So 70 is the bytes 65 and 6.

| Part | Bytes |
|-|-|
| Opening | 0xf8, and then 0x80 plus the version, which is 1 |
| Source | Its length as a number, and then its ASCII |
| Start and end | A number each |
| Raw counts, and then estimates | Each goes through all 7,296 buckets in order. A used bucket is its count as a number. A whole run of empty ones is a 0, and then its length as a number. |
| Checksum | The CRC-32C of all the above, in five bytes of seven bits, highest first |
| Closing | 0xf9 |

A delay `d` is in bucket `128 * s + (d >> s)`, where `s` is the number of bits that it has beyond eight.
Only the opening and closing have bytes over 127, so a reader finds the next entry after any damage. Any
one changed byte is detected. Other damage gets past the checksum about once in 2^32, and forgery can.
