# widener

Some programs save their data by copying their linked records straight from memory to a file. Such a
file is a *snapshot*. If a 32-bit program wrote it, a 64-bit build of that program can't read it,
because its longs and pointers are larger, and so its fields lie elsewhere.

widener converts a snapshot from the 32-bit layout to the 64-bit one. It widens each `long` and
pointer, inserts zeroed padding, and corrects every pointer so that it reaches the same field as
before. It can also convert the file back, for a rollback.

Read the [warnings](#warnings) before you convert real data. The core of the conversion is
[proved](#whats-proved) to match a plain one that goes field by field. Reading the schema, listing
each record's fields from it, and most of the handling of files are
[only tested](#whats-only-tested).

## Converting a snapshot
You describe the snapshot's record types in a text file, the *schema*, where a pointer is called a
*reference*. example/shop.schema describes a shop's customers and orders, and example/shop.32 is a
snapshot of five of them. Run these commands in this folder to build the program, widen that
snapshot, narrow it again, and check that it came back the same.

    stet build -o tmp/widener
    tmp/widener layout example/shop.schema
    tmp/widener widen example/shop.schema example/shop.32 tmp/shop.64
    tmp/widener narrow example/shop.schema tmp/shop.64 tmp/shop.32
    cmp tmp/shop.32 example/shop.32

`layout` lists each field's bytes in both layouts. Compare that with your compiler's before you
convert. `widen` and `narrow` each take a schema, an input and an output, and here they print:

    converted 5 records, from 212 bytes to 344
    converted 5 records, from 344 bytes to 212

A file that can't be converted is refused, and nothing is written. The message names the problem:

    widener: record 3 at byte 128: Order.lines[1].cents is -2147483649, which doesn't fit in a 32-bit long

The exit code is 1 for a refusal, 2 for a mistake in the command or the schema, and 3 if a file
can't be read or written, or if the input changes meanwhile.

## Snapshots
A snapshot is a little-endian copy of memory, with no header. Its records follow one another, and
each begins with a tag that gives its type. All records are aligned alike, and there are no unions
or bit fields.

A reference is 0 for null, or else the address of a record, a field or an array's item. An address
is the layout's *base*, which is the address of the file's first byte, plus an offset in the file. A
reference may also hold a special value that the schema names, which is called a [marker](#markers).

## Warnings
**These limits can give wrong output with no refusal.**
- **A file that's already wide** may be widened again, since it has no header that gives its width.
- **A write that's under way** can go unnoticed, and the output then mixes old records with new
  ones. Stop whatever writes the input before you convert it.
- **`(size_t) -1` becomes 4294967295,** since a `ulong` keeps its value. A 64-bit program won't take
  that for `SIZE_MAX`, and markers only apply to references.
- **A copy that stopped early** converts as if it were whole, if it ends between two records and no
  reference leads into the lost part. Nothing in the file can show this, so check the input's size
  against the original's before you convert it.
- **A big-endian file** isn't supported, and isn't always noticed. With one-byte tags and no
  references, it's converted as if it were little-endian, and its longs come out wrong.
- **A pointer just past an array** can't be told from a pointer to what follows. An address belongs
  to the field that starts there, so the pointer moves with the next field, and may no longer be at
  the array's end. If no field starts there, it's refused.
- **A pointer to an empty array** moves with whatever starts there, which is often the next record.
  So it may no longer be at the array. If nothing starts there, it's refused.
- **A program that allocates `sizeof` plus its items** can make larger records than these, if a
  counted array starts inside the struct's end padding. The Name in
  [Counted arrays](#counted-arrays) has a `sizeof` of 8 and its text at 6. With 2 items it takes 8
  bytes here, but such a program gives it 10, padded to 12. The extra bytes are read as the next
  record, and are only refused if they don't look like one.

Two more limits can stop a conversion.
- **A pointer to the file's end** is refused, as an arena's "next free byte" would be. A marker is
  no cure, since it wouldn't move to the new end.
- **Hundreds of types of string** can take more memory than the file's size. With 200 of them, a
  file of 6.6 MB took 113 MB.

An output that already exists is replaced, and it keeps its own permissions, even if the input is
more private. Don't rename files to the output's name during a run, since
[that can't always be caught](#the-input-and-the-schema-are-kept).

## Schemas
A schema's parts come in this order, and only the records are required. example/shop.schema is a
whole schema, and example/shop.c has the same types in C.

    tag u32                 # u8, u16 or u32, which is the default

    layout 32 {
      base 0x0805_0000      # the address of the file's first byte, 0 by default
      align f64 4           # by default a scalar is aligned to its size
      align records 8       # by default, the strictest alignment of any record type
    }
    layout 64 { base 0x7f00_0000_0000 }

    marker -1               # a value that a reference may hold in place of an address

    packed struct Line { product: u16, cents: long }

    record Order = 2 {      # 2 is its tag, which comes before these fields
      lines: Line[4]        # a struct has to be declared above its use
      next: ref<Order>      # null, or the start of an Order
      cursor: ref           # null, or the start of any record or field
      key: u8[16] @align 16
    }

| Type | In the 64-bit layout |
|-|-|
| `i8` `u8` `i16` `u16` `i32` `u32` `i64` `u64` `f32` `f64` | has the same bits |
| `long`, as for `ssize_t` or `time_t` | is sign-extended from 4 bytes to 8 |
| `ulong`, as for `size_t` | is zero-extended from 4 bytes to 8 |
| `ref`, `ref<Record>` | is relocated, and grows from 4 bytes to 8 |

A number is decimal, or hex after `0x`. Apart from `0` itself, a decimal number can't begin with 0,
since C would read it as octal. One byte-order mark at the very start of a schema is skipped. A
line ends at a line feed, a carriage return or the pair CR LF, and at nothing else. That goes for a
`#` comment, and for the line and column in a message.

`packed` and `@align` work as gcc's attributes do. For i386, align `i64`, `u64` and `f64` to 4. For
records that were written back to back, use `align records 1`.

### Counted arrays
A record's last field may be an array whose length is an earlier field, the *count*, or the count
plus a number from 1 to 2^32. That's C's flexible array member.

    record Name = 1 { length: u16, text: u8[length + 1] }
    record Route = 3 { count: long, stops: ref[count] }

The count is an integer field of the record itself, `long` and `ulong` included, but not an array or
the tag. The items may have any type that a fixed array's may. A struct can't have a counted array.

A record with n items lies, converts and is refused just as if its array had the fixed length n. So
a Name of length 2 takes 12 bytes, and widens to 16. With no items, a record ends where the first
would start, and is then padded as usual. The array counts toward the alignment even then. `layout`
gives the size with no items and a plus sign, and then the array's start and an item's size:

                            32-bit    64-bit
    record Name = 1         size 8+   size 8+
      tag: u32              0..4      0..4
      length: u16           4..6      4..6
      text: u8[length + 1]  6.. by 1  6.. by 1

A reference may lead to the record, to any of its n items, or to any field of one. A negative count
is refused, whatever is added to it, and so is one that takes its record past the file's end:

    widener: record 2 at byte 12: Route.count is -61, which can't be a count

### Markers
Many C programs put a special value in a pointer, such as `(void *) -1` for a list's end. A schema
may name up to 16 of them, after its layouts and before its first struct or record.

    marker -1               # 0xffffffff in 32 bits, and 0xffffffffffffffff in 64
    marker 1
    marker 0xdead_beef      # 0xdeadbeef in 32 bits, and 0x00000000deadbeef in 64

A marker is a number from -2^31 to 2^32 - 1, other than 0, and no two may have the same 32 bits. Any
`ref` or `ref<Record>` may hold one, in a struct or an array too, and it's written as the same
marker in the other width. All of its bits have to match, so with these markers a 64-bit
`0x00000000ffffffff` or `0xffffffffdeadbeef` is still refused. Other fields aren't affected.

A refusal shows a reference in hex, and copying that into a `marker` line would lose its sign. So if
a reference leads nowhere, and is from -4096 to -1 in the input's width, the message has a hint:

    widener: record 1 at byte 0: A.next is 0xffffffff, which isn't the address of a record or a field (if the program means -1, write marker -1)

A marker that lies inside either file may be a real address too, and then nothing says which one a
reference means. So a reference is refused in these three cases:

    widener: record 2 at byte 8: A.a is 0x6c, which is both a marker and an address
    widener: record 1 at byte 0: A.a is 0x3f8, a marker that would also be an address in the output
    widener: record 1 at byte 0: A.a is 0x6c, an address that would become the marker 0x3f8

Another base for the output avoids the last two, unless the input's base is 0, since the output's
then has to be 0 too. Only an address that the reference is allowed to hold counts, and not that of
a field which has the same marker as its address in both files.

## How the output is written
### Drafts
The output is written as a hidden draft beside it, and renamed once it's whole. Ctrl-C, Ctrl-\,
SIGTERM, SIGHUP and SIGXCPU remove the draft. A run that can't clean up, as after SIGKILL, a second
Ctrl-C, a lack of memory or a power loss, leaves `.NAME.….saving~` there. It's safe to delete. The
next run to that output removes it, unless it was written while another run had a draft there too.
A draft may be partial, so `widen` and `narrow` exit with 2 for an input or a schema whose name
begins with `.` and ends with `.saving~`, or that leads by links to such a file.

The new output may be in place after an exit code of 3, if all that failed was syncing its folder or
printing the summary.

### The input and the schema are kept
The output can't be the input or the schema. If it is at the start, the exit code is 2. If either is
renamed or hard-linked to the output's name during the run, it's left as it is, the draft is
removed, and the exit code is 3. That's checked just before the draft is renamed, but the two aren't
one step. So **a rename in that last instant can't be caught, and the file is replaced.** Likewise,
a file that's given the draft's own hidden name, just as a draft is made or removed, is taken for a
draft and removed. Renaming either file to any other name does no harm.

### Permissions
A new output can be read and written by its owner. Its group and others get only the read and write
permissions that the input gives its own, less the umask. So with a umask of 022, 600 gives 600, 640
gives 640, and 444, 644 and 777 give 644. An output that's replaced keeps its mode. Links are
followed at both ends, and the draft is never more open than the output will be. If the output
lands in another group than the input's, its group and others get only what the input gives to both,
so there 640 gives 600. The same goes for a folder whose default ACL names any user or group, and
those that it names get no more than that either. If the input has an ACL, they all get only what
all of its users and groups have.

## How it works
The first pass follows the tags and counts, and notes where each run of like records starts in both
files. Each core guesses where the first record of its region is, and a guess is kept only if the
records before it end there. The second pass converts pieces on all cores, with a table of 64-byte
vector shuffles for each record type, and relocates the references in batches. The output is synced
as it's written. With counted arrays, the first pass is made twice: once to learn which lengths the
file has, so that tables can be made for them, and once to note the runs.

Neither file is held in memory. With a dozen types, each run of short records takes about 5 bytes,
and with hundreds of types or long records, it takes more. A type's tables take up to 300 KB for
each array of some 4,000 bytes in it. Each core also holds the padding after a field whole, which
only matters for alignments of many megabytes.

A short string takes about 4 bytes too, and a single array next to nothing, however long it is. It's
more with many types of string, above all if records aren't aligned: with `tag u8` and no padding,
eight such types took nearly half of the file's size, and forty took 60%. Hundreds can take more
than the whole file.

slow/timing.sh times a 1.9 GB file of 40 million records, half of them in runs of one to five, with
three references each. On four cores with AVX-512 and a disk that writes 3 GB a second, it widens in
about 1.3 seconds and narrows in about 1.2, with 36 MB. There, 50 million strings and short lists
(1.3 GB, from test/counted.c) take 2 to 4 seconds and 213 MB. One array of 500 million references (2
GB) takes 2 to 6 seconds and 7 MB.

## What's proved
Both passes work from a *plan*, which is made from the two layouts and lists each number and
reference in a record, with its type and its place in both files. The rules below take the plan as
given. Making the plan (src/planner.stet) is only tested, and so are parsing the schema and reading
and writing the files. The rules are about runs that give an answer: they don't rule out a panic, or
show that a sound schema or file is never refused.

- **Layouts** (src/layout.stet). Each field has the size and alignment that the schema gives it, and
  is at the first offset that suits it, so no two overlap. Each type has just the padding that its
  alignment needs, and each record is then padded to the records' alignment. A record with n items
  in a counted array has the offsets and the size that it would with the fixed length n.
- **Finding the records** (src/finder.stet, src/finder/). Whatever the cores guess, a first pass
  that succeeds finds the same fields, at the same offsets in both files, as following the tags and
  counts from the start would. It counts the same number of records too.
- **References** (src/addresses.stet). A converted reference leads to the same field of the same
  record, and null stays null. One that's neither null nor a marker is refused if it leads to no
  field, or if it's a `ref<Record>` and doesn't lead to the start of such a record.
- **Markers** (src/markers.stet, src/model.stet). A converted reference holds a marker exactly if it
  held the same one before. Markers never cut a reference off from its field, or make one lead
  somewhere if it led nowhere. A reference is only judged to clash with a marker in the three cases
  above. Throughout, a `ref<Record>` can only lead to such a record.
- **Numbers** (src/longs.stet, src/model.stet). A converted `long` or `ulong` keeps its value. The
  check for narrowing passes exactly when all of them fit in 32 bits.
- **Output** (src/conversion.stet). A file is converted in pieces, which follow one another from its
  start to its end. Each converted piece is, byte for byte, what a plain field-by-field conversion
  (src/model.stet) gives for the bytes that were read, and its padding is zero. A piece that has a
  bad value is never converted.
- **The input** (src/main.stet, src/snapshot.stet, src/draft.stet). A conversion starts only after
  checking that the output isn't the same file as the input or the schema, and that neither of those
  is a draft. The draft is renamed only if a last check, after its sync, finds no clash. That this
  check compares the right files is only tested. A conversion succeeds only if it found no bytes
  after the last record. It converts or refuses the input only after checking that its size and
  modification time haven't changed. Telling a draft by its name (src/originals.stet) is only
  tested, and so is that the check for changes spans both passes.
- **Permissions** (src/privacy.stet). The mode that's worked out for a new output lets its owner
  read and write, and gives its group and others nothing that the input's mode withholds. If the
  groups differ, it gives only what the input gives to both. With the same group and no ACL, it
  passes on every read and write permission. That it also withholds what the input's ACL does is
  only tested. So are finding the input's mode, telling whether the groups differ or the folder's
  ACL names anyone, choosing the mode by that, and giving it to the draft.

The lemmas are in src/proofs/. `stet prove` checks the proofs, and `stet test --scripts` runs the
tests.

## What's checked as it runs
- Every tag, count, reference and narrowed value is checked, and so is that the input's size and
  modification time haven't changed meanwhile. A write that keeps both may not be noticed, as can
  happen if it began before the run or goes through a memory mapping.
- What the proofs need of the code that isn't proved is checked too. A plan's fields have to be in
  order without overlapping, and the items that it cuts a record into have to add up to the record's
  size. The first pass has to end at the file's end, and each piece has to start and end between
  such items. A failure there is a bug, and the program panics.
- A piece is only refused if a field-by-field search of it finds a bad value too.

## What's only tested
- Whole conversions are compared with a plain version that shares only the parser (src/plain.tests),
  on random schemas and snapshots, both sound and damaged. That's what covers making the plan,
  reading and writing each piece at its own offset, accepting every sound file, the round trip, and
  which problem a refusal names, whatever was guessed and whichever core finishes first.
- Those tests have counted arrays too, and also compare them with fixed arrays of the same length.
  That no count makes a run crash or hang is tested on the extreme values of each type of count.
- They have markers as well, some of which are real addresses in one file or both. Following a
  refusal's hint is tested on random values.
- The parser is tested on examples and on random line ends. Refusing a type or a file that's too
  large is tested on examples. Only the parser's rule that both bases are 0 or neither is keeps a
  reference from becoming null, and only the parser keeps two markers from having the same 32 bits,
  which the proof of markers assumes.
- The example converts to just the bytes that gcc lays out, and gcc confirms the listed layouts of
  500 random structs, and of 200 records with counted arrays.
- A kill, a power loss or a failing disk leaves the old output or the whole new one. The five
  signals in [Drafts](#drafts) also leave no draft (test/interrupt.py).
- No run removes or changes its input or its schema, under the names that a run touches, given
  directly or by links. Nor does it if one is moved before any of its file operations, apart from
  the [last instants](#the-input-and-the-schema-are-kept) that no check can see.
- A new output and its draft are as private as the input, on random modes and umasks. A new output
  lets in no user whom the input keeps out, on random groups and ACLs of both the input and the
  folder (test/access.py).
- Files that fill the 32-bit address space convert both ways, with fixed records, with markers, with
  strings and with one counted array (slow/largest.sh). Memory is only measured by hand.
