# Reviews

## 2027-01-08, of 571a0a5
One bug, in speed. No wrong count or price was found.

### What was tried
All with the built program:
- About 80 pairs of lines with odd amounts, signs, case, invisible characters and broken tags; odd
  rates and options; and files that are empty, missing, cut short, doubled or wrongly encoded.
- About 50 XLIFF jobs and TMX memories, with locks, codes, suggested matches, namespaces, regional
  languages, UTF-16, and one document inside another.
- 60 jobs of 1,000 random lines, with and without `--split` and an added tag. None failed, no tag
  changed a band's total, and `--split` never changed the number of words.
- Three pairs of real licence texts, with and without `--split`. The new count's bands and price
  were those of a separate, plain model.
- 10,000 sentences against 100,000, of prose, catalogs, measurements and tables.

### Bug: lines that differ only in a few small numbers take minutes
**Input.** A food catalog's nutrition lines. This makes the files:

```python
import random
r = random.Random(1)
line = "Per 100 g: fat {} g, saturates {} g, carbohydrate {} g, sugars {} g, fibre {} g, protein {} g.\n"
lines = [line.format(*(r.randrange(60) for _ in range(6))) for _ in range(110_000)]
open("job.txt", "w").writelines(lines[:10_000])
open("memory.txt", "w").writelines(lines[10_000:])
open("long.txt", "w").writelines(lines[:50_000])
```

Run `tmp/main job.txt --memory memory.txt --rate 0.1`, and `tmp/main long.txt --rate 0.1`.

**Right answer.** A report in seconds. README.md says that 10,000 sentences against 100,000 take 10
to 25 seconds, and that 50,000 lines made from the same few words take about 25. On the same
machine, 10,000 sentences of prose against 100,000 took 24 s, and the old module alone counted
job.txt against memory.txt in 13 s.

**What it did.** It printed nothing for minutes. A table's rows, each of 8 numbers drawn from 0 to
99, were nearly as slow. Each run had the machine to itself.

| Job | Memory | Nutrition lines | Table rows |
|-|-|-|-|
| 10,000 | 100,000 | 333 s | 207 s |
| 12,500 | none | 22 s | 12 s |
| 25,000 | none | 113 s | 47 s |
| 50,000 | none | stopped after 420 s | 255 s |

### For the owner to decide
Each of these was seen. None breaks a written rule, but each changes the price with no warning.

**The wrong files or languages are priced as if they were right.**
1. A second `--memory` replaces the first. With `--memory a.txt --memory b.txt`, a sentence that's
   only in a.txt is paid in full.
2. A memory with no entry in the target language earns nothing, though one with none in the source
   language is refused. That's so for `--to ger` with `de-DE` entries, for a `de-DE` job with `de_DE`
   entries, and for a `zh-CN` job with `zh-Hans-CN` entries.
3. XLIFF under another name, such as `.xml`, `.txlf` or `.mxliff`, is read as plain text, so its
   targets are billed: 7 words for a source of 4. A TMX memory named `.xml` earned a 100% match from
   an entry that had no translation in the `--to` language.

**Words that aren't paid for.**

4. A code that parts words in the original doesn't here, so two words are paid as one. That's so for
   `<x ctype="x-tab"/>`, a line break that's only in `originalData` or in `equiv-text`, a `ph` that
   holds `&amp;nbsp;` or `\n`, and `<cp hex="000B"/>`. In plain text, it's so for
   `<section>One</section><section>Two</section>`.
5. A footnote in a `sub` isn't billed. Nor is source text that a `seg-source` leaves outside its
   marks, or a `mrk` with `translate="yes"` in a locked unit.
6. `Press <Enter>.` is 1 word, and is paid as a repeat of `Press <Esc>.` The whole of
   `<y a='1 two three <a href=it's>` is unpaid, and so is most of `a<b and c=d or e>f`.
7. A line of Japanese, with two sentences, is billed as 1 word, and isn't refused.

**Changed amounts that are paid as repeats.**

8. Each of these is a 100% match: `5′` and `5″`; `5‰`, `5％` or `5٪` and `5`; `,5` and `5`; `(500)`
   and `500`; `‑5`, with a no-break hyphen, and `5`; and `5 mW` and `5 MW`.

**Words that are paid for, and perhaps shouldn't be.**

9. Segments that Trados or memoQ has locked in its own way are billed in full.
10. `<td nowrap>`, `<color=red>`, `<!-- a note -->` and a tag that runs over two lines of a plain
    file are billed as text. So changing that markup does change the new count.

**With `--split`.**

11. `1. Ask Dr. Smith.` is three sentences. A later `1.` or `Ask Dr.` is then paid as a repeat.
12. A direction mark before the capital prevents a cut, and so does U+2028 in place of the space. A
    repeated sentence there is paid in full.

## 2027-01-08, a second review, of 7ae5368
One more bug, in speed. No wrong count or price was found. The code is as it was for the review
above, so that one's bug is still open too.

### What was tried
All with the built program, and mostly where the review above didn't look:
- 7,500 damaged copies of an XLIFF job, against Python's XML parser. None caused a panic. In about
  70, the two disagreed on whether to refuse the file, on fine points such as a DOCTYPE's public
  name, the version number or a misplaced colon. The 1,600 that both accepted gave the same report
  after Python had written them out again as UTF-16.
- About 25 XLIFF jobs and TMX memories, with other tools' marks, escaped HTML, misplaced namespaces
  and missing or related languages. About 45 plain jobs, with rare line ends, control characters,
  right-to-left text and symbols.
- Pipes, links, a file name that isn't UTF-8, a job as its own memory, a full or closed output, an
  empty environment, and a stray quoting.py in the current folder.
- Lines of 60 to 100,000 words, jobs of a million lines, and long runs of broken tags.

### Bug: a few dozen long lines take minutes, though none resembles another
**Input.** A book with a chapter on each line, as when a site or an editor exports each page as one
line or segment. This makes 30 chapters of 10,000 words, with a few words very common, as in prose:

```python
import itertools, random
r = random.Random(1)
words = [f"w{rank}" for rank in range(1, 10_001)]
weights = list(itertools.accumulate(1 / rank for rank in range(1, 10_001)))
def sentence(): return " ".join(r.choices(words, cum_weights=weights, k=20)).capitalize() + "."
def chapter(): return " ".join(sentence() for _ in range(500)) + "\n"
open("book.txt", "w").writelines(chapter() for _ in range(30))
```

Run `tmp/main book.txt --rate 0.1`.

**Right answer.** 300,000 words with no match, in seconds. README.md sets no limit on a line's
length, and warns only of 50,000 lines made from the same few words. It gives 10 to 25 seconds for
a job and memory that are several times as large, "with or without `--split`". With `--split`, this
file gets the same totals in 3 s.

**What it did.** It printed nothing for 4 minutes, and then gave those totals. Real prose did the
same. The Perl rows below are the manuals of Perl's modules, 460,000 words in all, with each
paragraph in `<p>` tags. No run had a memory, each had the machine to itself, and the old module
alone took under 2 s for each.

| Job | Lines | Words on each | Time | With `--split` |
|-|-|-|-|-|
| book.txt | 30 | 10,000 | 244 s | 3 s |
| Perl | 231 | 2,000 | 4 s | |
| Perl | 93 | 5,000 | 33 s | 3 s |
| Perl | 46 | 10,000 | 283 s | |
| The Apache licence, with 10 words varied | 200 | 1,581 | 96 s | |

Only in the last row do the lines resemble each other. Try it too, after a fix.

### For the owner to decide
Each of these was seen, and none breaks a written rule. The numbers go on from the list above.

**A quote that's too low, with no warning.**

13. A job in which no segment is found is priced at 0.00, and exits with 0. That's so if XLIFF's
    namespace is declared on `file` and not on the root, or if one `xliff` is wrapped in another.
14. An entry can earn a 100% match with no translation that the translator could use. Its target
    may be a copy of its source, or be in French when the job names no target language. With
    `--split`, every sentence of an entry earns one, even if its target is a single word.
15. In a plain file or escaped HTML, `Hello&nbsp;there&nbsp;friend` is 1 word, and a picture's `alt`
    text is unpaid. `<g ctype="x-html-li">One</g><g ctype="x-html-li">Two</g>` is 1 word, though the
    same list in HTML is 2. Words in XLIFF 2's `ignorable` are unpaid.
16. Each of these is a 100% match: `Delete <ph>%s</ph> files` and `Delete files`; `access ✓` and
    `access ✗`; `1 : 2`, `1 / 2` and `1 - 2`; and `It is safe?` and `It is safe.`

**A quote that's too high, with no warning.**

17. A plain job in English earns nothing from a TMX memory whose header says `srclang="de"`, unless
    `--from` is given. The report doesn't say which languages were used.
18. A segment that's already `approved` or `final` is billed in full. So are words in a `mrk` with
    `mtype="protected"` or `translate="no"`.
19. `don’t` isn't the same word as `don't`, and `Price: $ 5` doesn't repeat `Price: $5`.
20. U+2028, U+0085 and a form feed end no line, so repeats that they part are paid in full.

**The report.**

21. A direction embedding, as in Hebrew or Arabic text, is shown as `�`.
