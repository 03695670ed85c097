# The volume format

An image is a file that holds one or more volumes, back to back. A volume is a run of 4,096-byte
blocks, numbered from its own start, so it can be cut out of an image and used as it is. Numbers are
little-endian, and checksums are CRC-32C.

    | header | header | slot 0 | slot 1 | data blocks, used and free ... |

One slot holds the volume's tables. The other is spare, so that new tables can be written in full
before the header switches to them.

## Header
Blocks 0 and 1 each hold a copy, and a reader takes the first whose checksum is right.

| Offset | Bytes | Holds |
|-|-|-|
| 0 | 8 | `VOLSPLT1` |
| 8 | 4 | the number of blocks in the volume |
| 12 | 4 | the number of blocks in each slot |
| 16 | 4 | the slot that has the tables: 0 or 1 |
| 20 | 8 | the size of the tables in bytes |
| 28 | 4 | the checksum of the tables |
| 32 | 4 | the phase: 0 is settled, 1 and 3 are exchanging, and 2 is wiping |
| 36 | 4 | while exchanging, the number of rounds that are done |
| 40 | 4 | while exchanging, a checksum of the plan |
| 44 | 4 | the checksum of the 44 bytes above, followed in phase 3 by the 4 below |
| 48 | 4 | in phase 3, the number of free blocks that the client is to have |

A split uses phase 3 only if that number is more than 0. Releases that don't know of the number
refuse the phase, so they can't write the header again without it.

## Tables
The tables are the free map and then the catalog. Zeros fill the rest of their slot.

The **free map** has a bit for each block of the volume, lowest bit first, padded with zeros to a
whole byte. A bit is 1 for a header, a slot or a file's block, and 0 for a free block. A file's blocks
are data blocks of this volume, and no block is used twice.

## Catalog
The catalog has the number of files (4 bytes), the number of entries (4), the files, and then the
entries. Its size doesn't depend on where the blocks lie.

A **file** is its size in bytes (8), the checksum of its contents (4), and the number of each of its
blocks in order (4 each). Its last block is padded with zeros.

An **entry** is one name in a folder: the index of that folder's entry (4), a kind (1), the index of
a file, or 0 for a folder (4), the size of the name (2), and the name in UTF-8. Kind 0 is a file,
and kind 1 is a folder. Several entries may name one file, as hard links do, and every file has a
name.

The other kinds are a split's **marks**: 2 is a folder that it's handing over, 3 is a folder that
it's holding back, and 4 is a file's name that it's holding back. Kinds 3 and 4 are damage unless
the phase is *exchanging*. An entry goes to the client if its nearest mark, which is its own or else
that of the closest folder above it, is 2.

Entry 0 is the root, which has no name and is its own parent. The rest come after their parents, and
are sorted by parent and then by name, so each folder's directory is one sorted run. A name isn't
empty, `.` or `..`, and has no `/` or zero byte.

## A split
Each step ends by syncing what it wrote, and then writing and syncing each copy of the header in
turn. No step overwrites anything that it needs, so one that's interrupted can be done again.

1. Write the tables to the spare slot with the marks in them, and switch to that slot. The
   phase is now *exchanging*, and the whole plan can be worked out again from these tables and the
   header.
2. For each round of the plan, copy its blocks into holes, and count the round in the header. The
   spare slot is the buffer that supplies the first holes, if there are too few.
3. Write the client's slots and headers at the boundary, and the kept half's tables to the spare
   slot. Erase the free blocks of both. Switch to the new tables and the smaller size, which makes it
   two volumes. The phase is now *wiping*.
4. Erase the old tables. The phase is *settled* again.
