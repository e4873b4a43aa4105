# Notes

## Open questions
None.

## Rules that must always hold
1. Every rating that doesn't fit its structure's type is reported, with its record and field. Under
   a table that lists the type and all four ratings (58, 59, 60 and 62), so is every record whose
   written ratings fit neither a culvert nor any other type, whatever the `no_value` codes. A route
   under a structure may still leave ratings blank. A rating that fits is never called a mismatch,
   though it may fail one of the user's checks.
2. A run never exits with 0 if its table lists one of the four ratings, but lacks another or the
   type.
3. A measurement in the CSV is exactly the number in the record. Nothing is rounded or guessed,
   there or in a check.
4. An identifier keeps its leading zeros.
5. A blank never becomes zero, in the CSV or in a check.
6. No line vanishes: each one becomes a row, or is reported as malformed.
7. No line changes the row or findings of a line of another length, and a malformed line changes
   nothing about the lines after it.
8. A file whose lines differ in length never passes.
9. In a line that isn't UTF-8, every byte after any byte-order marks is one column, and stands for
   its Windows-1252 character.
10. Byte-order marks at the start of a line of records change nothing in the CSV, the report or the
    exit code.
11. Checks only add. Every row, field's cell and finding that a run gives without them is still
    there.
12. Each check fails, passes or skips every converted record, and reports exactly those that fail.
13. A `no_value` code empties only a cell that equals it, in its own field. Every other field's cell
    is as it would be without the code.
14. A run that converts records uses every table that the command names.

## Other rules
**Input and output**
- An empty line is malformed. An empty file gives just the headings, and exits with 0 unless its
  table breaks rule 2.
- Lines end in LF or CR LF. The CSV is UTF-8, with LF.
- All the UTF-8 byte-order marks at the start of a line are dropped, so files can be joined. Marks
  after the last line end, or alone in a file, aren't a line. Marks and then a line end are an empty
  line.
- A lower-case n isn't N.
- A field with a control character, such as a tab, is reported, and its cell is left empty. The
  five bytes that Windows-1252 leaves unassigned (81, 8D, 8F, 90 and 9D) are control characters.
- A finding quotes what's written, even if that's a `no_value` code. So does its structure number.
- If the CSV's reader goes away, as with `| head`, the run ends quietly with 141.

**Tables and options**
- A table of either kind may start with one byte-order mark, and any other is part of its cell.
- A table's empty lines are ignored, so they don't count in the checks' numbers.
- A layout's headings must differ, can't contain `;`, and can't be `line` or `suspect_fields`.
- A layout's items match without regard to case or leading zeros, so 043b is 43B.
- A layout is refused if it lists item 5A, 8, 43, 43B or one of 58 to 62 twice or as a number, or
  gives one of them other than 8 a width that isn't the guide's.
- A layout that lists both 43 and 43B is refused unless 43B is the last two columns of 43.
- `--print-layout` converts nothing and reads no table, so it exits with 0 even beside `--layout` or
  `--checks`, unless one of those or `--record-length` is given twice. A second `--print-layout` is
  accepted.

**Checks**
- A check's headings, test and codes match only in the same case. `line` and `suspect_fields` aren't
  fields, so a check can't name them.
- A heading or a code in `when` may contain `=`. The heading is the longest one that fits.
