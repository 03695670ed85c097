# The volume format

An image is a file that holds one or more volumes, back to back. A volume is a run of 4,096-byte
blocks, numbered from its own start, so it can be cut out of an image and used as it is. Numbers are
little-endian, and checksums are CRC-32C.

    | header | header | slot 0 | slot 1 | data blocks, used and free ... |

One slot holds the volume's tables. The other is spare, so that new tables can be written in full
before the header switches to them.

## Header
Blocks 0 and 1 each hold a copy, and a reader takes the first whose checksum is right.

| Offset | Bytes | Holds |
|-|-|-|
| 0 | 8 | `VOLSPLT1` |
| 8 | 4 | the number of blocks in the volume |
| 12 | 4 | the number of blocks in each slot |
| 16 | 4 | the slot that has the tables: 0 or 1 |
| 20 | 8 | the size of the tables in bytes |
| 28 | 4 | the checksum of the tables |
| 32 | 12 | zeros |
| 44 | 4 | the checksum of the 44 bytes above |
