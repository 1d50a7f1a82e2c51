# Reviews

## 2027-01-09, at 208f2a6
**No bug was found.**

### Tried
- 47,000 conversions, both ways, on 23,500 random schemas, against a separate model written from
  README.md. They had packed and nested types, odd alignments, arrays near 4,096 bytes, counted
  arrays, markers (some of them real addresses), files that end at the top of the address space, and
  files of up to 12 MB, both sound and damaged. Every output and every refusal matched.
- Marker lines at each limit, misspelled and misplaced, and types and fields named `marker`.
- Outputs that are links, hard links, devices, folders, the input by another path, or have a
  255-byte name, another owner or an ACL. Inputs that are pipes or devices.
- During a 1.2 GB run: four signals, handled and ignored (as under `nohup`), SIGKILL and a rerun, a
  70-second stop, a second run to the same output, a file size limit, closed standard streams, and
  an input that grew, shrank or was replaced.
- The 4 GB cases of slow/largest.sh, a record of 100,000 fields, structs nested 20,000 deep, 5,000
  types, and zero-filled arrays that look like records.

### For the owner to decide
These could hurt a user. Each is a limit that README.md or NOTES.md names, or follows from one. The
first seven give exit code 0 and no warning. Inputs are 32-bit words, unless they're called
bytes.

1. **A pointer just past an array moves with the next field.** With
   `record A = 1 { end: ref, a: u8[4], l: long }` and `1 12 0 5`, `end` becomes 24, though the array
   ends at 20. A program that fills the array up to `end` would overrun it. Should a schema be able
   to mark such pointers?
2. **So does a pointer to an empty array.** With `record A = 1 { p: ref, n: u32, a: u8[n] }` and
   `1 12 0 1 0 0`, `p` becomes 24, which is the next record. The array is at 20.
3. **A file that's already wide may be widened again,** since it has no header. With
   `record Free = 0 { next: ref } record A = 1 { l: long }`, `1 0` widens to one record of 16 bytes.
   Widening that gives two records and 32 bytes. README.md's warning doesn't mention this.
4. **Records allocated as `sizeof` plus their items can add false records.** With
   `record Free = 0 {} record A = 1 { l: long } record Name = 2 { n: u16, t: u8[n] }`, one Name that
   holds `hi` in 12 bytes is converted as two records.
5. **A big-endian file is converted wrongly.** With `tag u8 record A = 1 { a: long }`, a long of 128
   (bytes `00 00 00 80`) becomes the bytes `00 00 00 80 ff ff ff ff`.
6. **A write through a memory mapping goes unnoticed.** The first and the last record of a mapped
   input were changed together, half a second into a run. The output had the old first record and
   the new last one. That's a risk if the old server is still running.
7. **`(size_t) -1` stops being all ones.** A `ulong` of `0xffffffff` widens to 4294967295, so a
   64-bit program's test for `SIZE_MAX` misses it. Markers don't apply there. Calling the field a
   `long` works only if its real values are below 2^31.
8. **With bases of 0, there's no way round a marker that clashes in the output.** With
   `marker 16 record A = 1 { p: ref, l: long }`, `1 16 0` is refused, though 16 is no address in the
   input. README.md advised another base for the output, but that's a mistake in the schema while
   the input's base is 0. This belongs with the open question in NOTES.md.
9. **Some schemas take far more memory than their files.** 200 types of short string took 113 MB for
   a 6.6 MB file, and 5,000 types took 2.3 GB for 66 MB. README.md's worst example is 60% of the
   file's size. Four records aligned to 2^30 took 4 GB.

## 2027-01-09, at 0903415
**No bug was found.** This review looked where the one above didn't.

### Tried
- 5,000 random schemas against a new model, each widened, narrowed, and narrowed with one bad value.
  They had up to 250 record types, records aligned to pages, and CRLF line ends, and ran with
  `STET_CORES` from 1 to 64. To reach the code for older processors, 220 ran under valgrind, which
  hides AVX-512, and 2,400 in a copy of the program that was patched to find no AVX. Every output
  matched, and every refusal named the right record and value.
- 6,000 damaged copies of the example's schema, C's spellings of numbers and types, UTF-16, and
  types at the size limit. None caused a panic.
- Outputs that lead back to the input through `..`, linked folders, chains of up to 60 links, /proc
  and /dev/fd. A link, a folder or a pipe under the draft's name. Three runs at once whose outputs'
  names differ only in the 255th byte. The input was never harmed.
- The output's folder moved or removed during a run, the draft removed, and signals while the schema
  is awaited from a pipe.
- 4 GB files with 92,000 different counts, with counted arrays of 4 KB structs, and with records
  aligned to 64 KB. Each came back unchanged from a round trip.

### For the owner to decide
These go on from the nine above. Apart from the refusals in 12 and 13, they give exit code 0 and no
warning. Inputs are 32-bit words.

10. **An ordinary write can go unnoticed too, if it began before the run.** One `pwrite` was
    overwriting a 268 MB input, from memory that had to be paged in, and `widen` started 20 ms after
    it. In three tries of three, the output had the new first record and the old last one.
    README.md's caveat covers this, but its only example is a memory mapping.
11. **A file that's cut short between two records converts as if it were whole,** unless a reference
    leads into the lost part. With `record A = 1 { prev: ref, a: long, b: long }`, the first 4,096
    bytes of 1,000 records gave "converted 256 records". With 16-byte records, any copy that stops
    at a disk block ends that way. README.md's warning doesn't mention it.
12. **A pointer to the file's end is refused,** as an arena's "next free byte" would be. With
    `record A = 1 { top: ref, l: long }`, `1 12 5` is refused. Adding `marker 12` gets it through,
    but then `top` stays 12, in a file that ends at 24.
13. **A marker that's copied from a refusal may be the wrong one.** `(void *) -1` is reported as
    `0xffffffff`. With `marker 0xffffffff` it widens to `0x00000000ffffffff`, as the ticket asks,
    and a 64-bit program doesn't take that for -1. Should the refusal suggest `marker -1`?
14. **A private input can end up readable by others in two ways.** An input of mode 600, converted
    over an old output of mode 644, left it at 644. And an input of mode 640 with no ACL, converted
    into a folder whose default ACL names another user, gave that user read permission.
15. **A lone carriage return doesn't end a comment.** In `record A = 1 { a: u16 # x`, CR, `b: u16`,
    LF, `}`, the field `b` is lost, so its value is zeroed as padding. It takes mixed line ends.
16. **An input that's renamed to the output's name during a run is replaced,** and no copy of it is
    left. That the two are different files is only checked at the start.
17. **Data that looks like records can slow a run several times over.** With
    `tag u8 packed record F = 2 { n: u32, p: u8[n] }`, 4 GB of 1.5 MB arrays of alternating 0 and 1
    widened in 3 seconds. Adding empty records with the tags 0 and 1, which the file doesn't have,
    made that 17 to 24 seconds, and about a minute of processor time. The output was right.
