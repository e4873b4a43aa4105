# nbi

Converts fixed-width National Bridge Inventory records, as FHWA's 1995 Recording and Coding Guide
defines them, to CSV. It restores implied decimals, and reports condition ratings that don't fit the
structure's type. You can add checks of your own, on any field.

    stet release -o out/nbi
    out/nbi examples/bridges.txt > bridges.csv 2> report.txt

The CSV goes to standard output, and the report to standard error. With no file, it reads standard
input. It exits with 0 if it found nothing, and 2 if it couldn't finish. It exits with 1 if it found
a suspect record or a malformed line, or if your table lists a rating but can't check them all. The
made-up records in examples/ give this report:

    line 2, structure "000000000000102": deck_rating (item 58, column 259) is "6", but a culvert should have N
    line 2, structure "000000000000102": culvert_rating (item 62, column 263) is "N", but a culvert should have a rating from 0 to 9
    line 3: malformed, not converted: it has 67 columns, but a record has 432
    4 lines read: 3 converted (1 suspect), 1 malformed

A command that gives `--layout`, `--checks` or `--record-length` more than once is refused, with
exit 2 and no CSV, even if the values are the same. The message names the option.

## The CSV
Each record has a row, suspect or not. The first column, `line`, is its line in the input, and the
last, `suspect_fields`, names the fields that the report mentions, with `;` between them.
- **Measurements** get their point, so `000355` is `35.5`. They stay in the guide's metric units.
  One that isn't right-aligned digits is reported, and its cell is left empty.
- **Identifiers, codes and dates** lose only the blanks around them. In a spreadsheet, import them
  as text, or it will drop their leading zeros itself, and run a cell that starts with `=`.
- **A blank** is an empty cell. So is a [code that means no value](#codes-that-mean-no-value), if your
  table lists it.

## What's reported
| Structure type (item 43B) | Deck, superstructure, substructure (58, 59, 60) | Culvert (62) |
|-|-|-|
| 19, a culvert | N | 0 to 9 |
| any other two digits | 0 to 9 | N |

- Each rating that breaks this table, including a blank one. But the record of a route *under* a
  structure (item 5A is 2, or A to Z) may leave its ratings blank, as the guide allows. One that's
  written there is checked like any other.
- A channel rating (61) that isn't 0 to 9 or N, and a type that isn't 00 to 22.
- A malformed line, which is one of the wrong length, even if it only lost trailing blanks. It gets
  no row. A record has 432 columns. For files with extra columns at the end, give their length, as
  in `--record-length 445`.

A column is one character. A line that's valid UTF-8 is read as UTF-8, and any other as
Windows-1252. So a UTF-8 record with an accent is malformed if it was padded to 432 bytes. So is a
Windows-1252 record that happens to be valid UTF-8, as when `JOSÉ’S` is all that isn't ASCII.

## What's covered, and what's left out
The built-in table has every item in columns 1 to 389, and the sufficiency rating. It was written
without a copy of the guide or a real file at hand, so compare `out/nbi --print-layout` with the
guide before you rely on it. Left out are:
- Columns 390 to 428, which are for FHWA's own use, and any after 432.
- What codes mean. That goes for special values too: a clearance of 9999, which means no
  restriction, is written as 99.99, and would skew an average unless you
  [empty it](#codes-that-mean-no-value).
- Decimal degrees, which wouldn't be exact. Latitude and longitude each get three columns.
- Built-in checks on other items' codes and ranges, and the later SNBI and comma-delimited formats.

## Your own table
    out/nbi --layout examples/layout.csv examples/bridges.txt

Your table replaces the built-in one. It's a CSV with a row for each field, and these columns:

| Column | What it holds |
|-|-|
| `item` | The guide's item number, or nothing. Items 5A, 8, 43 or 43B, and 58 to 62 are found by it. |
| `heading` | The field's heading in the CSV. |
| `start`, `end` | Its first and last columns, counted from 1. |
| `decimals` | Its implied decimal places, if any. |
| `kind` | Optional: `text` or `number`. Without it, a field is text unless it has 1 or more decimals. |
| `no_value` | Optional: codes that come out as an empty cell, with `;` between. |

Fields may overlap, but no two of items 5A, 43, 43B and 58 to 62 may share a column, except 43 with
43B. Such a table is refused with exit 2 and no CSV. The message names both items, and the line of
the later one.

A line may end at your table's last column, or at column 432 if that's later, unless you give
`--record-length`. A file with lines of both lengths has a malformed one among its rows, so the
report names the first of each and the run exits with 1. Run it again with `--record-length` to find
them all. Without that option, a file whose every line is wrong in the same way can pass: 36 records
of 12 columns with no line ends are taken for one record.

If the table lacks the type (43 or 43B) or one of the four ratings (58, 59, 60 and 62), the report
has a note that says so. If it lists any of the four, the run then exits with 1, whatever the input
holds. A table that lists none of them is one for converting, and can still exit with 0. Item 61
doesn't count either way. To convert a rating without the check, leave its `item` empty.

## Codes that mean no value
The built-in table has no codes. In a table of your own, these rows empty a clearance of 9999 and a
year of reconstruction of 0000:

    item,heading,start,end,decimals,no_value
    10,route_vertical_clearance_m,106,109,2,99.99
    106,year_reconstructed,362,365,,0000

To keep all the built-in fields, add the column to a copy of that table. Every row needs its comma.
This does so, with codes for the clearances in items 10 and 53, and for the year:

    out/nbi --print-layout | sed -E 's/$/,/; 1s/$/no_value/
      /^(10|53),/s/$/99.99/; /^106,/s/$/0000/' > mine.csv
    out/nbi --layout mine.csv examples/bridges.txt

A code has to be exactly the cell that the CSV would otherwise show, in the same case. So write
`99.99` and not `9999`, and `0` doesn't match the text `0000`. Blanks around a code don't count. A
bad number matches no code, and fields that overlap each go by their own. A table with an empty
code, as in `99.99;`, is refused with exit 2 and no CSV, and the message names its line.

A field that holds one of its codes earns no finding, and no place in `suspect_fields`, except as
below. Your checks always take it for a blank, so it fails `required`, and a comparison skips it.

**A code can't hide a mismatch.** Items 58, 59, 60 and 62 are still judged by what's written in
them, in the type and in item 5A. So with the code `N` for the deck, every such cell is empty, but a
bridge whose deck is N is still reported. A code in the channel's rating does take away its finding.

**Nor can it hide a type that isn't two digits,** since the ratings can't be checked against one.
With the code `XX`, that cell is empty, but keeps its finding and its place in `suspect_fields`. A
coded type of two digits, such as 99, has no finding, and the ratings are checked against it. In
item 43, the type is the last two columns.

## Your own checks
    out/nbi --checks examples/checks.csv examples/bridges.txt

That table is for the built-in layout. It catches a bridge that's listed twice, a latitude with 75
minutes, and a span that's longer than its structure:

    field,test,value,when
    structure_number,unique,state_code;record_type,
    latitude_minutes,at_most,59,
    longest_span_m,at_most,structure_length_m,record_type=1

Each row is a check, numbered from 1. Fields go by their headings in the layout in use. A check sees
each cell as the CSV shows it, so the code `02` isn't `2`, and it never sees a malformed line.

| `test` | `value` | A record fails if |
|-|-|-|
| `required` | nothing | the field is blank |
| `one_of` | codes, with `;` between | the field is none of them |
| `at_least`, `at_most` | a number or a heading | the field is less, or more, than that |
| `unique` | nothing, or further headings, with `;` between | an earlier record of the same length, which this check didn't skip, has the same cells in the field and all of those |

A number is digits, perhaps with a point and more digits, and comparisons are exact. A text field
that's all digits, such as a year, is a whole number. Other text on either side fails the
comparison. In the further headings of `unique`, a blank equals only a blank.

A comparison is refused if its `value` is both a number and exactly a heading, such as `49` where
items are the headings. Rename the heading, or write `49.0` for the number.

The column `when` is optional. It's empty, or has a heading, `=` and codes, like `record_type=1;2`.
Blanks around headings and codes don't count. Before any test, a check skips a record if:
- its `when` cell is none of those codes;
- any cell that it names was left empty for a bad number or a control character;
- its field is blank, unless the test is `required`;
- it's a comparison, and either side is blank, or is N in one of items 58 to 62.

A record that fails is suspect, and keeps its cells. Each failure has a finding, after the record's
others, and each check has a line just before the summary:

    line 4, structure "3": longest_span_m (item 48, columns 218-222) is "00356", but it should be a number that's at most structure_length_m, which is "35.5"; its cell is 35.6 (check 3)
    check 3: 1 failed, 3 passed, 0 skipped

A table with no checks is refused, with exit 2 and no CSV. So is one with an unknown heading or
test, an empty code, or a `value` or `when` of the wrong form, and the message names its line.

`unique` compares a record only with earlier lines of the same number of columns, so **a duplicate
across two lengths isn't reported.** Such a file still gets the warning of mixed lengths, and exit 1.

A `unique` check keeps the cells that it has seen in memory. For 750,000 records and three fields,
that's about 130 MB.

## What's proved, and what's only tested
These are proved for any line, and any table that's accepted. The list after them says where the
proofs stop.

**Cells**
- A field is the characters in its own columns, even after an accented letter. In a line that isn't
  UTF-8, each byte is one column, and its character depends on that byte alone.
- A measurement keeps its exact value, with the point where its field's decimals put it. One that
  isn't right-aligned digits is left empty, and is suspect unless it's blank.
- Text without control characters loses only the blanks around it, and a blank stays empty.
- The one exception is a cell that equals a `no_value` code in its field's own row. It's emptied, and
  only a mismatch in item 58, 59, 60 or 62, a type that isn't two digits, or one of your checks can
  then make it suspect. A code changes no other cell, and never matches a bad number.

**Ratings**
- A rating is a mismatch exactly when it breaks the [rules above](#whats-reported), wherever your
  table puts it. Only type 19 is a culvert, and only 2 or A to Z in item 5A excuses a blank.
- No two of items 5A, 43, 43B and 58 to 62 are read from the same column, except 43 and 43B.
- If the type is missing or isn't two digits, any rating of 0 to 9 or N passes. A type that isn't 00
  to 22 is itself suspect, unless it's two digits and its field holds a `no_value` code.
- No code, in any field, hides a mismatch in item 58, 59, 60 or 62, or makes one up.
- If your table lists the type, a record whose ratings fit neither a culvert nor any other structure
  has a finding, whatever its type and your codes are. A route under a structure may leave them
  blank.

**Your checks**
- Each check fails, passes or skips each converted record by the [rules above](#your-own-checks),
  and counts it once, under that verdict. A comparison uses the exact values, and skips a blank.
- In a comparison that's accepted, a `value` that's a heading means that field, and one that's a
  number means that number. So none is both.
- Checks change no field's cell, and take away no row or finding.
- `unique` fails a record exactly when it remembers one with the same cells and the same number of
  columns. It remembers each record that passes, with its line, and forgets none.

**Rows and findings**
- A line of an accepted length gets a row, with its line number and each cell under its own heading.
  Any other line is reported as malformed, and no check sees it. If your table accepts two lengths, a
  damaged line that has either one counts as a record, for the checks too.
- No line affects another's row or findings, except through what `unique` remembers. A line reads
  and changes only what's remembered for its own length.
- Once a line's bytes have been read as characters, working out its row and findings can't crash.
- A row has one finding for each suspect cell, then one for each failed check in the table's order,
  and no others. Each opens with the record's line and structure number, and the field's heading,
  item and columns. A check's ends with its number.
- `suspect_fields` names the same fields, once each and in the layout's order.

**A run that finishes**
- It has used the layout and the checks that you chose, and has read its input to the end. It has
  counted the lines correctly, and passed on every row and finding to be written.
- It gives 0 if there were no findings or malformed lines, all the lines had one length, and the
  layout lists either the type and all four ratings, or none of the four. Otherwise it gives 1.

**Where the proofs stop.** They start from a line's bytes and from one row of a table, and end where
a row or a finding is passed on to be written. So these are only tested:
- The built-in table. Each row's item, heading, columns, kind and decimals are tested against a
  sample record. That was written without the guide too, so it catches a later slip, and not a wrong
  memory.
- Reading the options, opening the file that you named, and which lengths are accepted.
- Reading a table's CSV, using every row of it, and which tables are refused.
- Turning a row of your checks into its fields, test, codes and `when`.
- Splitting the input into lines, and dropping the byte-order marks before each. The step that skips
  marks is proved to take them all and nothing else, but not that every line goes through it.
- Which character each byte stands for in Windows-1252. All 256 are tested.
- That `unique` starts with nothing, and keeps its memory from one line to the next.
- The CSV's heading row, quoting and line endings.
- How a finding quotes the structure number, and what it says after it names the field. That includes
  the earlier line that it gives for a duplicate.
- The end of the report: the line about mixed lengths, the notes, the checks' lines and the summary.
  The counting is proved, but not that these lines are printed or show the right numbers.
- Exiting with the code that the run gave, or with 2 when input can't be read or output is lost.

One test compares the whole CSV and report with a model's, on generated tables and files, and
another adds generated codes. A third does so for what generated checks add, and a fourth tests that
they take a code for a blank. A fifth tests that no line changes the row or findings of a line of
another length. Three convert 750,000 lines, one with a dozen checks and one with codes, and each
takes a few seconds.

**Checked at run time:** that the built-in table can be read. A test reads it too.
