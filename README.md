# nbi

The National Bridge Inventory describes each US bridge in one line of fixed-width text, called a
record. `nbi` converts a file of records to CSV, and puts back the decimal points that they leave
out. It also reports condition ratings that don't fit the type of structure.

- An **item** is a numbered part of a record, as FHWA's 1995 Recording and Coding Guide defines it.
  Item 49, for example, is the structure's length.
- A **rating** gives the condition of one part of a structure, from 0 to 9. It's N if it doesn't
  apply.
- A **culvert** is a buried passage under the road. It gets one rating as a whole, where a bridge
  gets one each for its deck, superstructure and substructure.
- A **layout** is the table that says which columns of a record hold each field.

**The built-in layout was never compared with the guide,** or with a real file, as neither was at
hand. Compare `out/nbi --print-layout` with the guide before you rely on it.

Given the right layout, it's proved that measurements convert exactly, that identifiers keep their
zeros, that a blank never becomes zero, and that every rating that doesn't fit gets a finding. The
built-in layout, reading your files and writing the output are only tested.
[The last section](#whats-proved-and-whats-only-tested) has the details.

## Convert a file
Build the program, and run it on the made-up records in examples/:

    stet release -o out/nbi
    out/nbi examples/bridges.txt > bridges.csv 2> report.txt

The CSV goes to standard output, and the report to standard error. With no file, the program reads
standard input. It exits with 0 if it found nothing, with 1 if it found a suspect record or a
malformed line, and with 2 if it couldn't finish.

### The CSV
The CSV has 125 columns. `cut -d, -f1,3,54,61,72,76,125 bridges.csv` shows seven of them:

    line,structure_number,main_structure_type,structure_length_m,deck_rating,culvert_rating,suspect_fields
    1,000000000000101,02,35.5,7,N,
    2,000000000000102,19,7.3,6,N,deck_rating;culvert_rating
    4,000000000000104,19,9.1,N,6,

Each record has a row, whether or not it's suspect. `line` is its line in the input, and
`suspect_fields` names the fields that the report mentions.
- Measurements get their point, so `000355` becomes `35.5`. They stay in the guide's metric units.
- Identifiers, codes and dates lose only the blanks around them. Import them into a spreadsheet as
  text, or it will drop their leading zeros, and run a cell that starts with `=`.
- A blank is an empty cell.
- Codes aren't interpreted. A clearance of 9999 means no restriction, but it's written as 99.99, and
  would skew an average unless you [empty it](#codes-that-mean-no-value).

### The report
In report.txt, line 2 is a culvert that was rated like a bridge, and line 3 was cut short:

    line 2, structure "000000000000102": deck_rating (item 58, column 259) is "6", but a culvert should have N
    line 2, structure "000000000000102": culvert_rating (item 62, column 263) is "N", but a culvert should have a rating from 0 to 9
    line 3: malformed, not converted: it has 67 columns, but a record has 432
    4 lines read: 3 converted (1 suspect), 1 malformed

A rating that breaks this table, even by being blank, is a mismatch, and is reported:

| Structure type (item 43B) | Deck, superstructure, substructure (58, 59, 60) | Culvert (62) |
|-|-|-|
| 19, a culvert | N | 0 to 9 |
| any other two digits | 0 to 9 | N |

The record of a route *under* a structure (item 5A is 2, or A to Z) may leave its ratings blank, but
any that it does have must fit.

The program also reports a channel rating (61) that isn't 0 to 9 or N, and a type that isn't 00 to
22. It reports a measurement that isn't right-aligned digits, and leaves its cell empty.

A line of the wrong length is malformed, even if it only lost trailing blanks, and it gets no row.
If your records have more than 432 columns, give their length, as in `--record-length 445`.

## Your own layout
Your layout replaces the built-in one. This one picks eight fields:

    out/nbi --layout examples/layout.csv examples/bridges.txt

A layout is a CSV with a row for each field, and these columns:

| Column | What it holds |
|-|-|
| `item` | The guide's item number, or nothing. Items 5A, 8, 43 or 43B, and 58 to 62 are found by it. |
| `heading` | The field's heading in the CSV. |
| `start`, `end` | Its first and last columns, counted from 1. |
| `decimals` | Its implied decimal places, if any. |
| `kind` | Optional: `text` or `number`. Without it, a field is text unless it has 1 or more decimals. |
| `no_value` | Optional: codes that come out as an empty cell, with `;` between. |

Finding every mismatch takes the type (43 or 43B) and four ratings (58, 59, 60 and 62, but not 61).
If your layout lacks one of them, the report has a note that says so. If it lists any of the four
ratings, the run then exits with 1, whatever the input holds. A layout that lists none of them can
still exit with 0, so to convert a rating and do no more, leave its `item` empty.

### Codes that mean no value
The built-in layout has no such codes. This layout empties a clearance of 9999, and a year of
reconstruction of 0000:

    item,heading,start,end,decimals,no_value
    10,route_vertical_clearance_m,106,109,2,99.99
    106,year_reconstructed,362,365,,0000

To keep all the built-in fields, add the column to a copy of their layout, with a comma in every
row. These commands do that, with codes for items 10, 53 and 106:

    out/nbi --print-layout | sed -E 's/$/,/; 1s/$/no_value/
      /^(10|53),/s/$/99.99/; /^106,/s/$/0000/' > mine.csv
    out/nbi --layout mine.csv examples/bridges.txt

A code has to be exactly the cell that the CSV would otherwise show, in the same case. So write
`99.99` and not `9999`, and `0000` and not `0`. A field that holds one of its codes isn't suspect,
though [a code can't hide a mismatch](#codes-in-ratings-and-types). Your checks take it for a blank,
so it fails `required`.

## Your own checks
You can add checks on any field. examples/checks.csv has three:

    field,test,value,when
    structure_number,unique,state_code;record_type,
    latitude_minutes,at_most,59,
    longest_span_m,at_most,structure_length_m,record_type=1

They catch a bridge that's listed twice, a latitude with 75 minutes, and a span that's longer than
its structure. examples/faults.txt has one of each:

    out/nbi --checks examples/checks.csv examples/faults.txt > faults.csv

A record that fails is suspect, and keeps its cells. Each failure has a finding, after the record's
others, and each check has a line before the summary:

    line 2, structure "000000000000101": structure_number (item 8, columns 4-18) is "000000000000101", but it should be unique among records with the same state_code, record_type; it was first on line 1 (check 1)
    line 3, structure "000000000000104": latitude_minutes (item 16, columns 132-133) is "75", but it should be a number that's at most 59 (check 2)
    line 4, structure "000000000000105": longest_span_m (item 48, columns 218-222) is "00356", but it should be a number that's at most structure_length_m, which is "35.5"; its cell is 35.6 (check 3)
    check 1: 1 failed, 3 passed, 0 skipped
    check 2: 1 failed, 3 passed, 0 skipped
    check 3: 1 failed, 3 passed, 0 skipped
    4 lines read: 4 converted (3 suspect), 0 malformed

Each row is a check, numbered from 1, and names fields by their headings in the layout. A check sees
each cell as the CSV shows it, so the code `02` isn't `2`. It never sees a malformed line.

| `test` | `value` | A record fails if |
|-|-|-|
| `required` | nothing | the field is blank |
| `one_of` | codes, with `;` between | the field is none of them |
| `at_least`, `at_most` | a number or a heading | the field is less, or more, than that |
| `unique` | nothing, or further headings, with `;` between | an earlier record of the same length, which this check didn't skip, has the same cells in the field and all of those |

A number is digits, perhaps with a point and more digits, and comparisons are exact. A text field
that's all digits, such as a year, is a whole number. Other text on either side, even `12.5`, fails
the comparison. In the further headings of `unique`, a blank equals only a blank.

The column `when` is optional. It's empty, or has a heading, `=` and codes, like `record_type=1;2`.
**It takes only one condition,** so `record_type=1;toll=3` gives two codes of `record_type`, which
are `1` and `toll=3`. Before any test, a check skips a record if:
- its `when` cell is none of those codes;
- any cell that it names was left empty for a bad number or a control character;
- its field is blank, unless the test is `required`;
- it's a comparison, and either side is blank, or is N in one of items 58 to 62.

## Limits and rare cases
### What's left out
The built-in layout has every item in columns 1 to 389, and the sufficiency rating. It leaves out
columns 390 to 428, which are for FHWA's own use, and any after 432. Latitude and longitude each get
three columns, since decimal degrees wouldn't be exact. The program doesn't know the allowed codes
or ranges of other items, and doesn't read the later SNBI or comma-delimited formats.

### Encodings and lengths
A column is one character. A line that's valid UTF-8 is read as UTF-8, and any other as
Windows-1252. So a UTF-8 record with an accent is malformed if it was padded to 432 bytes. So is a
Windows-1252 record that happens to be valid UTF-8, as when `JOSÉ’S` is all that isn't ASCII.

Unless you give `--record-length`, a line may end at your layout's last column, or at column 432 if
that's later. That has three effects:
- A file with both lengths has a malformed line among its rows. The report names the first line of
  each length, and the run exits with 1. Run it again with `--record-length` to find them all.
- `unique` doesn't report a duplicate across the two lengths.
- A file whose every line is wrong in the same way can pass. For example, 36 records of 12 columns
  with no line ends are taken for one record.

A `unique` check keeps what it has seen in memory. For 750,000 records and three fields, that's
about 130 MB.

### Codes in ratings and types
Items 58, 59, 60 and 62 are always judged by what's written in them, in the type and in item 5A. So
with the `no_value` code `N` for the deck, every such cell is empty, but a bridge whose deck is N is
still reported. A code in the channel's rating does take away its finding.

A type that isn't two digits, such as `XX`, stays suspect even if a code empties its cell. A coded
type of two digits, such as 99, has no finding, and the ratings still have to fit it. In item 43,
the type is the last two columns.

### Mistakes in tables and options
A layout or a table of checks may have its columns in any order and any case, and blanks around
headings and codes don't count. Spare columns are ignored, so **a misspelled optional column, such
as `no value`, is ignored without a warning.**

The program exits with 2, and writes no CSV, in each of these cases. If a row is at fault, the
message names its line.
- Two columns of a table have the same name, even if both are spare.
- A table has an empty code, as in `99.99;`.
- Two of items 5A, 43, 43B and 58 to 62 share a column, other than 43 with 43B. The message names
  both. Other fields may overlap, and each goes by its own codes.
- A table of checks has no checks, an unknown heading or test, or a `value` or `when` of the wrong
  form.
- A comparison's `value` is both a number and exactly a heading, such as `49`. Rename the heading,
  or write `49.0` for the number.
- `--layout`, `--checks` or `--record-length` is given twice, even with the same value. The message
  names the option.

[NOTES.md](NOTES.md) has the rarest rules.

## What's proved, and what's only tested
### Proved
These hold for any line, and any table that's accepted. The proofs start from a line's bytes and
from one row of a table, and end where a row or a finding is passed on to be written.

**Cells.** A field is the characters in its own columns, even after an accented letter. A
measurement keeps its exact value, and a bad one is left empty and is suspect. Text without control
characters loses only the blanks around it, and a blank stays empty. A `no_value` code empties just
a cell that equals it, in its own field, and never excuses a bad number.

**Ratings.** A rating is a mismatch exactly when it breaks the [rules above](#the-report), and no
code hides a mismatch in item 58, 59, 60 or 62, or makes one up. If the type is missing or isn't two
digits, any rating of 0 to 9 or N passes. But if your layout lists the type, a record whose ratings
fit no type at all always has a finding.

**Your checks.** Each check fails, passes or skips each converted record by the
[rules above](#your-own-checks), and counts it once. Checks change no field's cell, and take away no
row or finding. `unique` remembers each record that passes, and fails a record exactly when it
remembers one with the same cells and length.

**Rows.** A line of an accepted length gets a row, with each cell under its own heading, and any
other is reported as malformed. If your layout accepts two lengths, a damaged line that has either
one counts as a record, for the checks too. No line affects another, except through what `unique`
remembers for its length. Once a line has been read as characters, working out its row and findings
can't crash.

**Findings.** A row has one finding for each suspect cell, then one for each failed check, and no
others. Each opens by naming its record and its field, and `suspect_fields` names the same fields,
once each and in the layout's order.

**A run that finishes** has used the layout and the checks that you chose. It has read and counted
every line, and passed on every row and finding to be written. It gives 0 if there were no findings
or malformed lines, all the lines had one length, and the layout lists either the type and all four
ratings, or none of the four. Otherwise it gives 1.

### Only tested
**The built-in layout** is tested against a sample record. That was written without the guide too,
so it catches a later slip, but not a wrong memory. That the layout can be read at all is checked on
each run that uses it.

**Options and tables.** Only tests cover reading the options, opening your file, and choosing which
lengths are accepted. The same goes for reading a table's CSV, using all its rows, refusing a bad
table, and turning a row of your checks into its fields, test, codes and `when`.

**Input.** Only tests cover splitting it into lines, and which character each byte stands for in
Windows-1252. The step that skips byte-order marks is proved, but not that every line goes through
it. It's only tested that `unique` starts with nothing, and keeps its memory from line to line.

**Output.** Only tests cover the CSV's heading row, quoting and line endings. The same goes for how
a finding quotes the structure number, and all that it says after it names the field, such as a
duplicate's earlier line. The counting is proved, but not that the report ends with the right
numbers, notes and warning of mixed lengths. It's only tested that the program exits with the code
that the run gave, or with 2 when input can't be read or output is lost.

`stet test --scripts` runs the tests. Those in src/end_to_end/ run the whole program, with a file
for each subject, and some compare it with a model on generated input. Three scripts in test/ each
convert 750,000 lines, which takes a few seconds.
