# Notes

## Open questions
None.

## Rules that must always hold
1. Every reference reaches the same record, item and field afterward, and null stays null. Any other
   value but a marker is refused, as one that leads into padding, into the middle of a number or
   outside the file is, and the message says which reference holds it.
2. Every number means what it did: a negative value stays negative, and an unsigned one never
   becomes negative.
3. The output is exactly what a plain field-by-field conversion gives, and all its padding is zero.
4. Narrowing is refused if any value won't fit, and the message says which value.
5. Widening and then narrowing gives back the original file, with its padding zeroed.
6. No run changes or removes its input or its schema, whatever they're called or renamed to, short
   of the last-instant renames that README.md gives. A run that's refused or interrupted leaves no
   partial output, though one that's killed outright may leave its draft.
7. Each field is where the alignment rules put it, and no two fields overlap.
8. A new output or its draft is never more open than its input: it gives nobody but its owner a
   permission that the input withholds from them, whether by its mode or by an ACL that it inherits.
9. A record with n items in its counted array is converted, or refused, exactly as if that array had
   the fixed length n.
10. No count, however damaged, makes a run crash, hang or use up memory.
11. In a converted file, each marker is still the same marker, and no address has become one.
12. A reference is refused if it could be read as a marker and as an address, in the input or in the
    output, unless both readings convert alike. Rules 1, 5 and 11 couldn't all hold otherwise.
13. A schema means the same, whichever line ends it has.

## Other rules
### Schemas
- A schema has to be UTF-8, even in its comments. A byte-order mark at its start takes no column,
  and any other is a mistake outside a comment.
- A record can't be nested in another type, and no field of a record can be named `tag`.
- An array's length that reads as a number, as `_10` does, is that number even if a field has that
  name.
- A marker line that comes before a `tag` or a layout is the mistake, and not what follows it.
- A base has to be a multiple of the records' alignment, and either both bases are 0 or neither is.
  When they're 0, references are offsets in the file, and one to the first record is the same as
  null.
- A union or a bit field can be described as plain bytes or an integer, but only if it holds no
  `long` and no reference.
- An alignment can be up to 2^31. One of gigabytes, or a huge array of scalars that only one layout
  aligns to kilobytes, can use up the machine's memory.

### Snapshots
- The input's padding may hold anything, and the last record has to have its padding too. An empty
  snapshot converts to an empty one.
- A refusal names one problem. The earliest record that has a bad tag, has a negative count, is cut
  short or is beyond the address space comes first, and within a record they apply in that order.
  Otherwise it's the first bad field in the file.
- A count is only judged once all of its bytes are in the file, and adding to it never wraps around.
  If it makes its record too large for an address space, that's a refusal, with exit code 1. The
  schema is only at fault if the record is too large with no items at all.
- A `ref<Record>` that leads to some other field gets the same hint as one that leads to no field.

### Files
- The input and the output have to be regular files, and not pipes.
- An input that has changed during the run is reported as that, and not refused for what was read.
  So is one that has more or fewer bytes than its size says, as a file of procfs does.
- A draft's name ends with `.saving~` exactly, or is a whole one, with its 16 hex digits, in any
  case, since a disk that ignores case would remove that file. An input or a schema that has one is
  refused before the schema is read, even if there's no such file. If it's given one later, before
  the run's own draft is made, it's reported as changed, which on Linux takes /proc. A folder or a
  link on the way doesn't count, and nor does a second hard link, which may be removed as a
  leftover.
- A symbolic link that's put at the output's name during a run is replaced, even if it leads to the
  input or the schema. The file that it leads to isn't touched.
- If the input gives its group and others different permissions, an empty, private draft is made and
  removed before the real one, to learn which group and ACL a new file gets.
- A folder's default ACL takes the place of the umask, as for any new file. Only POSIX ACLs are
  looked at, and not those of NFSv4 or SMB. A disk that gives every file one mode, as exFAT does,
  gives the output that mode.
- After a signal that removes the draft, the program ends by that signal, with no message. After
  SIGXCPU it may exit with 152 instead, which a shell shows the same way. If the draft was being
  renamed, the whole new output may be left. The draft itself is left if the disk holds up its
  removal for over a minute, after a panic, and after a signal that isn't a request to stop, such as
  SIGALRM.
