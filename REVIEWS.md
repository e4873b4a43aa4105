# Reviews

## 2027-01-06, at 37a1444: no bug found

### What I tried
- 4,000 generated runs against a model that I wrote from README.md, with overlapping fields, codes,
  all five tests, `when`, both encodings, byte-order marks and malformed lines. The CSV, the record
  and field of each finding, the checks' counts and the exit code agreed in all of them.
- About 30 odd tables, such as ones with short rows, open quotes, a column listed twice or 255
  decimals. CR before the line end, Ctrl-Z, UTF-16, and a mark that arrives a byte at a time.
- Pipes, a link, a full disk, closed streams, the program piped into itself, and its output added to
  its input. A file that's cut short during a run gives exit 2. One that's replaced or added to is
  converted as it was when the run began.
- 750,000 records with three checks take 6 s, or 27 s if every line has an accent. One line of
  325 MB takes 2 s.
- The built-in columns agree with my memory of the guide. I had no copy of it either.

### For the owner to decide
I saw each of these. They're documented or could be meant, but could hurt a user. The worst is first.
1. **A code in the type lets impossible ratings pass in silence.** Give item 43B the code `XX`. A
   record of type `XX` with 7 in all four ratings, or N in all four, fits no type of structure. It
   gets no finding, and the run exits with 0. NOTES.md has this as an open question.
2. **A second `--checks` replaces the first, with no warning.** Take the first line of
   examples/bridges.txt twice. `--checks examples/checks.csv` reports the duplicate. Add
   `--checks more.csv`, holding `year_built,required,`, and the run exits with 0. A second `--layout`
   also replaces the first. Should that be refused?
3. **A misspelled optional column is ignored, with no warning.** Under the heading `no value`, the
   code `99.99` empties nothing, and the run exits with 0. With `if` for `when`, a check applies to
   every record.
4. **A file with no line ends can lose records, and pass.** With a 12-column table, 36 records in a
   row give one row and exit 0. README.md names this.
5. **A line cut at the table's last column is a record to the checks.** With examples/layout.csv and
   `structure,unique,`, give the first example record cut to 263 columns, and then whole. The good
   line 2 is called a duplicate of the damaged line 1, which goes against rule 5 in NOTES.md. The
   report does warn of mixed lengths, and `--record-length 432` gives the right answer.
6. **A heading that's a number can't be a limit.** With the headings `48` and `49`, the check
   `48,at_most,49` compares with the number 49, so a span of 30.0 passes on a structure of 10.0.
7. **Three more that README.md names.** A route under a structure passes with four blank ratings,
   though SPEC.md has no such exception. `=1+1` goes into the CSV as it is, for a spreadsheet to run.
   A good Windows-1252 record with `JOSÉ’S` is called malformed, and gets no row.

## 2027-01-06, at a22cd05: no bug found in a second review

### What I tried
I looked where the review above didn't. Its questions are still open.
- Odd options, record lengths and file names, two input files, and numbers past 64 bits.
- Tables as a spreadsheet might save them: with spare rows and columns, `;` between cells, `1.0` for
  `1`, a line break in a cell, a no-break space, or Windows-1252.
- Both streams in one file or pipe, a terminal, Ctrl-D, a named pipe, slow and non-blocking pipes,
  input that's partly read already, a limit on a file's size, and signals. No row was mixed with a
  finding, and no run that was cut off exited with 0 or 1.
- Every Unicode character but LF, in a structure number. Python's CSV and JSON readers got each one
  back from its cell and its finding, except that a control character's cell is empty, as it should be.
- Byte-order marks, accents and CR LF, shifted a byte at a time to 445 offsets in a 1 MB file. A last
  record cut at every byte.
- Sizes, with the release build. 205 checks on 750,000 full records take 7 s. A 4.5 GB file of 14
  copies takes 87 s, and each of its 9,750,000 duplicates names the right earlier line. A table of
  10,000 fields loads in under a second.

### For the owner to decide
I saw each of these. They're documented or could be meant, but could hurt a user. The worst is first.
1. **A slip in a table can let mismatches pass with exit 0.** Both cases start from
   examples/layout.csv.
   - Give items 58, 59 and 60 all column 259. A bridge rated `7NN8N` comes out as 7, 7 and 7, with no
     finding or note. Fields may overlap, but should two ratings be allowed to?
   - Write the items as `Item 58` or `58.0`. The mismatched culvert on line 2 of examples/bridges.txt
     gets no finding, since the table is taken to list no ratings. The report does have its note.
2. **A file that's overwritten during a run gives a mix of both, with no warning.** I used `cp` to put
   20,000 records of state `999` over 20,000 of state `014`. The CSV had 350 old rows, 19,649 new ones,
   and one of state `019`, which was in neither file. The run exited with 0. Most commands that read
   as they go would do the same, so I don't count it as a bug. What the review above says of a
   replaced file holds for `mv`, and not for `cp`.
3. **A `when` with two conditions is accepted, and means something else.** All after the first `=` is
   codes. So `record_type=1;state_code=999` also checks a record of state `014`, and
   `record_type=2;record_type=1` skips a record of type 1.
4. **A code that its field can never show is accepted.** `999` in a field with one decimal empties
   nothing, and nothing says so. Nor does `0` empty the year `0000`, as the ticket asks, but that's
   what a spreadsheet makes of `0000` when it saves the table. Likewise a check with `state_code=14`
   skips the records of `014` and exits with 0, though its line of counts shows that.
5. **A whole number isn't checked unless its `kind` is `number`.** With the row `29,traffic,1,6,0`
   and no `kind`, `00A200` goes into the CSV with exit 0, and a left-aligned `42` passes too.
6. **Empty input passes.** If `gunzip` fails in `gunzip -c missing.gz | nbi`, the run exits with 0, as
   NOTES.md allows. The summary does say that 0 lines were read.
7. **Each `one_of` finding repeats all the codes.** With 254 county codes and 555,600 failures, the
   report is 1 GB. It takes only 11 s.
8. **Two spare columns with one name are refused,** as with `note,note`, though NOTES.md says that
   other columns are ignored. The message is clear, and the run exits with 2.
