# Notes

## Open questions
None.

## Rules that must always hold
1. Every reference reaches the same record, item and field afterward, and null stays null. A file
   with a reference that reaches no field, and is neither null nor a marker, is refused, and the
   message says which reference.
2. Every number means what it did: a negative value stays negative, and an unsigned one never
   becomes negative.
3. The output is exactly what a plain field-by-field conversion gives, and all its padding is zero.
4. Narrowing is refused if any value won't fit, and the message says which value.
5. Widening and then narrowing gives back the original file, with its padding zeroed.
6. No run changes or removes its input or its schema, whatever they're called or renamed to, short
   of the last-instant renames that README.md gives. A run that's refused or interrupted leaves no
   partial output, though one that's killed outright may leave its draft.
7. Each field is where the alignment rules put it, and no two fields overlap.
8. A new output or its draft is never more open than its input: it gives nobody but its owner a
   permission that the input withholds from them, whether by its mode or by an ACL that it inherits.
9. A record with n items in its counted array is converted, or refused, exactly as if that array had
   the fixed length n.
10. No count, however damaged, makes a run crash, hang or use up memory.
11. In a converted file, each marker is still the same marker, and no address has become one.
12. A reference is refused if it could be read as a marker and as an address, in the input or in the
    output, unless both readings convert alike. Rules 1, 5 and 11 couldn't all hold otherwise.
13. A schema means the same, whichever line ends it has.

## Other rules
- A refusal names one problem. The earliest record that has a bad tag, has a negative count, is cut
  short or is beyond the address space comes first, and within a record they apply in that order.
  Otherwise it's the first bad field in the file.
- A count is only negative if all of its bytes are in the file. The number that's added to it
  doesn't excuse it, and the sum never wraps around.
- A record that its count makes too large for an address space is refused, with exit code 1. The
  schema is only at fault if the record is too large with no items at all.
- An array's length that reads as a number, as `_10` does, is that number even if a field has that
  name.
- An input that has changed during the run is reported as that, and not refused for what was read.
  So is one that has more or fewer bytes than its size says, as a file of procfs does.
- A reference into padding, into the middle of a number or outside the file is refused, unless
  it's a marker.
- A `ref<Record>` that leads to some other field gets the same hint as one that leads to no field.
- For rule 12, a `ref<Record>` can only be read as the address of such a record.
- A marker line that comes before a `tag` or a layout is the mistake, and not what follows it.
- Either both bases are 0 or neither is. When they're 0, references are offsets in the file, and
  one to the first record is the same as null.
- A base has to be a multiple of the records' alignment.
- A union or a bit field can be described as plain bytes or an integer, but only if it holds no
  `long` and no reference.
- An alignment can be up to 2^31, with no lower cap. One of gigabytes, or a huge array of scalars
  that only one layout aligns to kilobytes, can use up the machine's memory.
- A `ulong` of all ones is the number 4294967295, and stays that number.
- The input's padding may hold anything. The last record has to have its padding too.
- An empty snapshot converts to an empty one.
- The input and the output have to be regular files, and not pipes. An existing output is replaced,
  unless it's the input or the schema.
- A draft is refused before the schema is read, and by its name alone if there's no such file. Only
  the name that's given and the file at the end of its links count, and not a folder or a link on
  the way. A second hard link that has a draft's name may still be removed as a leftover.
- An input or a schema that's given a draft's name after that, but before the run's own draft is
  made, is reported as changed, with exit code 3. On Linux it takes /proc to notice.
- A symbolic link that's put at the output's name during a run is replaced, even if it leads to the
  input or the schema. The file that it leads to isn't touched.
- A draft's whole name, with its 16 hex digits, is refused in capitals too, since a disk that
  ignores case would remove that file. Any other name has to end with `.saving~` exactly.
- A new output has the group that any new file gets, and doesn't take its input's.
- A folder's default ACL takes the place of the umask, as for any new file. Only POSIX ACLs are
  looked at, and not those of NFSv4 or SMB. A disk that gives every file one mode, as exFAT does,
  gives the output that mode.
- If the input gives its group and others different permissions, an empty, private draft is made and
  removed before the real one, to learn which group and ACL a new file gets.
- A schema has to be UTF-8, even in its comments. A byte-order mark at its start takes no column,
  and any other is a mistake outside a comment.
- After SIGINT, SIGTERM, SIGHUP, SIGQUIT or SIGXCPU, the program ends by that signal, and prints no
  message about it. After SIGXCPU it may exit with 152 instead, which a shell shows the same way.
  A signal that comes as the draft is being renamed may leave the whole new output.
- A run has a minute to remove its draft after a signal. If the disk holds it up for longer, or the
  run panics, the draft is left as it is after SIGKILL. So it is after a signal that isn't a
  request to stop, such as SIGALRM.
- A record can't be nested in another type, and no field of a record can be named `tag`.
