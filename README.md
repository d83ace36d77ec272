# Weighted Word Count Recount
Translators are paid less for a sentence that resembles one that has been translated already. This
command prices a translation job by two ways of counting that, and shows which sentences moved to a
different rate. It's for someone who has quoted with the old count, and wants to know what the new
one would change.

- **The old count** is the Python module legacy/quoting.py. It compares each sentence with the
  translation memory, which holds the sentences that were translated before, by the words that they
  share in any order. It counts formatting tags as words.
- **The new count** compares sentences by edit distance, which is how many words have to be added,
  removed or replaced. It ignores formatting tags, and also compares each sentence with the earlier
  ones in the job.

Each count puts a sentence in a rate band by its closest match, and the old module's rate function
prices both.

## Running it
Run `stet build` in this folder, with Python 3.11 or later and a C compiler installed. It writes the
program, tmp/main, and a folder, tmp/main.foreign, that has to stay beside it.

This prices the four sentences of example/job.txt against the two of example/memory.txt, at 0.12 for
a word that has no match:

```
$ tmp/main example/job.txt --memory example/memory.txt --rate 0.12
Match           Paid    Old    New  Change
100%             25%      9      6      -3
95-99%           40%      0      0       0
85-94%           60%      0      9      +9
75-84%           80%      8      0      -8
no match        100%     18     18       0
Words                    35     33      -2
Weighted words        26.65  24.90   -1.75
Price                  3.20   2.99   -0.21

Sentences that moved to a different rate: 3

Line 1: was 9 words paid at 25%, now 9 words paid at 100%
  sentence                        Open the valve before you turn off the pump.
  old match  100%  memory line 1  Turn off the pump before you open the valve.
  new match  none

Line 2: was 8 words paid at 80%, now 6 words paid at 25%
  sentence                        Press <b>Start</b> to begin the cycle.
  old match   75%  memory line 2  Press Start to begin the cycle.
  new match  100%  memory line 2  Press Start to begin the cycle.

Line 4: was 9 words paid at 100%, now 9 words paid at 60%
  sentence                     Rinse the filter in warm water once a month.
  old match  none
  new match   88%  job line 3  Rinse the filter in warm water once a week.

Sentences with the same rate and a different word count: 0
```

The table gives each count's words in each band, and the share of the rate that the band pays. The
weighted words are those words at those shares, and the price is the weighted words at the rate.
Below the table, each sentence that changed is shown beside the match that each count found.

The job and the memory are UTF-8 text with one source sentence on each line, or else XLIFF and TMX.
Blank lines are skipped. The command takes these options:
- `--rate PRICE` gives the full price of one word, and is the only one that's required.
- `--memory FILE` names the translation memory.
- `--from LANG` and `--to LANG` choose the languages of a TMX memory.
- `--split` cuts lines into sentences. Use it if a line may hold several.

A run is refused if it gives `--memory`, `--rate`, `--from` or `--to` more than once, even with the
same value.

The command exits with 2 for a wrong or repeated option, a plain file that isn't UTF-8, XLIFF or TMX
that's misnamed or refused, or a failed read or write. It exits with 1 if the price is too large to
hold or the old module's count is refused.

## XLIFF and TMX
A job whose name ends in `.xlf`, `.xliff`, `.sdlxliff`, `.mqxliff`, `.mxliff` or `.txlf` is XLIFF
1.2 or 2, and a memory ending in `.tmx` is TMX, in any case. They may be UTF-8, or UTF-16 with a
byte-order mark, and either goes with a plain file.

A job or memory with any other name is refused if it begins with the start tag of an `xliff` or `tmx`
element, with or without a prefix. The message gives the ending that it needs. A byte-order mark,
white space, an XML declaration, processing instructions, comments and a DOCTYPE may come first, and
the rest needn't be well formed.

- **Segments.** In 1.2, a segment is a `trans-unit`'s own `source`, or instead each `mrk` with
  `mtype="seg"` in its `seg-source`. In 2, it's each `segment`'s `source`. It's locked if the
  nearest `translate` on its unit, groups or file says `no`, and is then neither billed nor matched.
- **Entries.** A `tu`'s sentence is its first `tuv` in the source language. It earns discounts only
  if another `tuv` is in the target language and has a word.
- **Languages.** `--from LANG` and `--to LANG` give them, and matter only for TMX. One that isn't
  given comes from an XLIFF job. Failing that, the source is the TMX header's `srclang`, unless
  that's `*all*`, and any target will do. Case is ignored, and `en` matches `en-US` and `en-GB`,
  which don't match each other.
- **Lines.** Each segment or entry becomes one line, which is read as a plain file's is. Its text is
  decoded, comments are dropped, and each run of spaces, tabs and line ends becomes one space.
  - A code loses its content. `bpt`, `bx` and `sc` become `<g>`; `ept`, `ex` and `ec` become `</g>`;
    `ph`, `x`, `it` and `ut` become `<x/>`.
  - But it becomes `<br/>` if its content holds a layout tag, or it has `ctype="lb"`, `type="lb"` or
    `subType="xlf:lb"`.
  - `g`, `pc` and `hi` keep their content, between `<g>` and `</g>`. Any other element leaves just
    its content.
- **The report** says `Segment 3`, `job segment 3` and `memory entry 3`. Those that are locked,
  blank or unusable take a number too.

Some files are refused.
- The command refuses XML that isn't well formed, has the wrong root or uses an entity that its
  DOCTYPE declares.
- It refuses a job that's named as TMX, and a memory that's named as XLIFF.
- It refuses a job whose `file`s declare languages that don't match.
- It refuses a memory whose source language is unknown, or that has entries but none in it.
- If there's a target language, it refuses a memory with entries unless one has a `tuv` in the source
  language and another in the target language. Blank ones will do for that.

## How the new count reads a line
- **A layout tag is read as a space,** so `<li>One</li><li>Two</li>` is one sentence of 2 words. The
  layout tags are br, hr, p, div, blockquote, pre, title, h1 to h6, ul, ol, li, dl, dt, dd, table,
  caption, tr, th, td and option, in any case. Every other tag is a formatting tag, and leaves
  nothing behind, so `val<b>ve</b>` is 1 word.
- **Prose in angle brackets is text,** so `Dear <insert customer name>` is 4 words. If more than
  spaces, tabs and a closing `/` follow the name, it's a tag only if it has an `=` of its own. So
  `<Enter>` is an unpaid tag, as is `<y and z = 3 >`, and `<td nowrap>` is billed as text.
- **The parts of an amount are compared.** A full stop right before a digit, 0 to 9, belongs to the
  word, and an en dash is the same as `-`. A sign is `%`, or a currency or mathematical symbol. One
  that stands apart is compared as the end of the word before it, or else as the start of the first
  word. So `5 €.` repeats `5€`, and not `5 $`.

## Cutting paragraphs into sentences
With `--split`, every line, segment and entry, in the job and in the memory, is cut into sentences.
Both counts get the same sentences, and treat each as they would a line. So in the new count, one can
match an earlier one of its own line. The new count bills as many words as it does without
`--split`, and only their bands may change.

- **Cuts.** A cut comes after a `.`, `!` or `?` that is followed at once by spaces or tabs, and then
  by an uppercase letter of any alphabet.
- **Tags** are read as the new count reads them. So `<b>Stop.</b> Then` and `Stop.<br/>Then` are cut,
  and `<a title="Stop. Then">` isn't.
- **XLIFF and TMX.** A segment is still locked, and an entry usable, as a whole.
- **The report** numbers the sentences of a line that was cut from 1, as in `Line 3.2`,
  `job segment 3.1` and `memory entry 7.2`. A line that wasn't cut has just its number.

## Limits
The bands and their shares of the rate are the old module's, and a repeat within the job is paid as
a 100% match. The command gives no warning of any of the limits below.

**Words and amounts**
- Languages that are written without spaces between words, such as Chinese, Japanese and Thai, aren't
  supported.
- `don’t`, with a curly apostrophe, isn't the same word as `don't`.
- `&nbsp;` and `&amp;` are ordinary text in a line. So `&nbsp;` parts no words, and
  `Hello&nbsp;there` is 1 word.
- Case and most punctuation are ignored, so some changed amounts are paid as repeats, such as `5 mW`
  for `5 MW`, and `(500)` for `500`.

**Tags**
- `<color=red>`, `<c.red>`, `<1 />`, `<!-- note -->`, `{1}` and `[b]` are text, so adding one can
  change the count.
- A loose quote may end a value that was left open before it, so `<y a='1 <a href=it's>` is one
  unpaid tag. The old count keeps its own reading of broken markup.

**XLIFF and TMX**
- XLIFF in which no segment is found is priced at 0.00, and isn't refused.
- Segments that are marked `approved` or `final` are billed. So are those that a tool has locked in
  its own way, as with `locked="true"`.
- An entry whose target is a copy of its source earns a discount, as a translated one does.
- Only a code that becomes `<br/>` parts words. Other codes part none, so `one<x ctype="x-tab"/>two`
  is 1 word. XLIFF 2's `originalData` isn't read, so a line break that's only there parts none
  either.
- `sub` text inside a code, such as a footnote or a picture's description, isn't billed.
- A DOCTYPE's outline is checked, but not all of XML's grammar for each part of it.

**Cutting**
- `--split` doesn't cut `3.5`, `e.g. the`, `No. 5` or `"Stop." Then`, nor before a sentence that
  begins with a quote, a digit or a letter of an alphabet with no capitals. It knows no
  abbreviations, so it cuts `Dr. Smith`, unless that space is a no-break space.
- A direction mark, or any other invisible character, between a stop and the capital after it
  prevents a cut.

**The report**
- A direction embedding, as in some Hebrew or Arabic text, is shown as `�`.

## How long it takes
These times were measured on one core, and may double on a slower or busy machine. Prose takes about
as long in any format, and with or without `--split`.

| Lines | 10,000 against a memory of 100,000 | 50,000 with no memory |
|-|-|-|
| Sentences of prose | 9 s | 2 s |
| Nutrition lines, each with 6 numbers from 0 to 59 | 11 s | 7 s |
| Table rows, each of 8 numbers from 0 to 99 | 5 s | 3 s |

Without `--split`, a book of 30 lines of 10,000 words takes under a second, and so do 200 near copies
of a 1,600-word line.

**Some jobs are still slow.** Their lines are alike enough that many pairs have to be compared word
by word, so twice as many lines take four times as long.
- Lines are slow if they have more numbers, and no label to tell one from another. 10,000 against
  100,000 take 27 s if each has 8 measurements such as `12 mm`, and 42 s if each has 12 fixed words
  and then 8 numbers. Rows of 24 numbers that are all 0 or 1 take minutes.
- Long lines are slow if they're nearly close enough to match, or match with many edits. 5,000
  paragraphs of 120 words, which all begin with the same 72, take 30 s. 100 drafts of a 10,000-word
  line, which differ in a fifth of their words, take a minute.
- Thousands of long lines are slow even if they're unlike. 2,000 lines of 500 words take 11 s.

## What is proved
The compiler proves these rules for every run that succeeds. They're about the new count, unless they
name the old one. They start from the lines, words, segments and entries as the program has read
them, and that reading isn't proved.

- **Words.** Each line that isn't blank is one sentence, unless `--split` cuts it, and a blank line
  has no words. Each sentence's words go to exactly one band, and the bands add up to all the job's
  words. Only what has a letter or a number is a word, so a sign on its own is never billed. The old
  count's bands add up to the words that the old module reported.
- **Cuts.** With `--split`, a line is cut at each place where its text without tags meets the rule
  under "Cutting paragraphs into sentences", and nowhere else. Its sentences hold all of its text
  once, in order, and are numbered from 1 under its number. A line with no cut is left as it was, as
  every line is without `--split`.
- **Repeats.** A discount comes only from the memory or an earlier sentence of the job. A sentence
  with words is in the 100% band if, and only if, one of those has the same words in the same order.
- **Matches.** A sentence's match is the one of those with the best score by edit distance, and that
  score decides the band. No match of 75% or more is missed. A tie goes to the first, with the
  memory before the job. That holds however long or alike the lines are.
- **Tags in a line.** Adding or removing a well-formed formatting tag changes none of a line's words,
  and a well-formed layout tag gives the same words as a space. That holds even in the middle of a
  word, of another tag, or of text that begins like one. Nothing before a line's first `<` or after
  its last `>` is taken for a tag.
  - `<b>`, `</b>`, `<br />`, `<1>` and `<a href="u">` are well formed. A tag isn't if it runs over two
    lines, has attributes but no `=`, as in `<td nowrap>`, has a second `<`, or has a loose quote, as
    in `<a href=it's>`. src/tags_grammar.stet has the whole grammar.
  - Any other spelling that's read as a formatting tag changes no words either, apart from the loose
    quote under "Limits".
  - A layout tag is known by its whole name.
- **Prose.** Text between `<` and `>` is kept if it has no `=` and no other angle bracket, and isn't
  just a tag's name or number. The exception is text that's read as part of a quoted value that
  hasn't ended, as in `<a title="Dear <your name>`.
- **Tags in a job.** Changing only the formatting tags in the lines of a job and its memory, or
  writing spaces for their layout tags, changes no billed sentence's band or number of words. So the
  rate function is given the same totals, with `--split` too.
- **Segments.** Of the segments that were found, each that's unlocked and isn't blank is billed
  once, under its own number, and no other is billed or matched.
- **Entries.** Of the entries that were found, just those that have a translation, with at least one
  word in the target language, can be matched. Each is matched by its first text in the source
  language, under its own number. A memory that was read is refused for its languages in just the
  cases that "XLIFF and TMX" lists.
- **Codes.** `<g>`, `</g>` and `<x/>` are well-formed formatting tags, and `<br/>` is a layout tag,
  so the rules for tags hold for them.
- **Prices.** Both prices are the old rate function's answers for each count's totals, at the rate
  that was given.
- **The report.** The command prints the report for the files that were named, and leaves out no
  sentence whose band changed. A row that shows a match has that match's score, file and number.

## What is checked on every run
The command stops, and prints no report, unless these hold:
- The old module gives one count for each sentence, each of its matches is in the memory, and it puts
  each match's score in the band that the new count would.
- With `--split`, the sentences of each line have as many words in the new count as the whole line
  has.

## What is only tested
No proof covers the rest, which is tried on examples and on generated jobs.

- **Words.** Tests cover where lines and words end, what counts as a letter or a number, and which
  spellings are the same word. That includes ignoring case, punctuation and invisible characters,
  and comparing decimal points, en dashes and signs.
- **Cuts.** Tests cover which letters are uppercase, and that a sentence has the words that it would
  have on a line of its own.
- **Tags.** Tests cover the list of layout tags, a tag in front of a file's byte-order mark, finding
  a quoted value that hasn't ended, and which spellings are tags besides the well-formed ones. For
  example, `a < b and c = d > e` keeps its words.
- **The two counts' tags.** Tests check that both counts take the same spellings as tags, apart from
  prose, a quote that never ends, and a tag inside what begins like one. NOTES.md has examples.
- **XLIFF and TMX.** Tests cover telling a file's format by its name or by how it begins, reading
  XML, finding the segments, their locks and the entries, and leaving out targets, notes and
  suggested matches. They check that generated XLIFF and TMX get the same report as plain files do.
- **Languages.** Tests cover choosing the two languages, and telling whether a text is in one of
  them.
- **Codes.** Tests cover turning a segment's codes into tags. So it's only tested that changing codes
  never changes the count.
- **Prices.** Tests cover all of the Python, including what the rate function works out, and that it
  returns the same price for the same totals.
- **The report.** Tests cover the table of totals and prices, each sentence's heading and text, and
  that its old and new matches are the rows beside it. They check that the whole report says what a
  slow, plain version's does, with and without `--split`.
- **The command.** Tests cover the options, the exit codes, the speed, and that a valid job succeeds.

To check all of this, run `stet prove --thorough`, and then `stet test --thorough --scripts`.
