# Notes

## Open questions
None.

## Rules that must always hold
1. Every billable word falls into exactly one rate band, and a sign on its own is never billed.
2. The first billed appearance of a sentence is never discounted as a repeat within the job.
3. Changing only formatting tags, or codes that stand for them, never changes the new word count,
   even inside bracketed prose, or between a sign and its number. In that count, a layout tag does
   just what a space would.
4. A discount is earned by the closest sentence in the memory or earlier in the job, by word-level
   edit distance, however long or alike the lines are. A tie goes to the first, with the memory
   before the job.
5. Every sentence that moved to a different rate is shown, beside the match that earned its discount.
6. Both counts are priced by the old rate function.
7. XLIFF and TMX that aren't refused get the same counts and prices as plain files of their unlocked
   segments and usable entries. So no locked segment, target, note or suggested match is ever
   billed, and neither a locked segment nor an unusable entry earns a discount.
8. Nothing that a DOCTYPE names is read.
9. With `--split`, both counts get the same sentences, and the new count bills the same number of
   words as without it. Only their bands may change.

## Other rules

### Files
- A line of a plain file ends with LF, CR LF or CR.
- A plain file with a zero byte is refused as not UTF-8, since it's likely to be UTF-16.
- A plain file begins with a start tag if the name is followed by `>`, `/>`, or an attribute's name
  and `=`. So `<tmx file name> is missing` is prose. What comes before the tag may be in any order,
  and needn't be well formed so long as each part ends. Its white space is spaces, tabs and line ends.

### Words
- A word has a letter or a number. White space or an em dash parts it from another word, or from a
  sign. So `re-use` is one word, and `5 €—or so` repeats `5€ or so`.
- Words are compared without regard to how an accent is encoded, or to the punctuation around them,
  other than `-`, `#`, `%` and, in the new count, the parts of an amount. So `Stop!` repeats `Stop.`
- Both counts ignore case, and the new one does so by Unicode's default rules. So `ß` is `ss`, even
  in `Maße` and `Masse`, and Turkish `İ` and `ı` aren't paired with `i` and `I`.
- The new count ignores invisible characters, such as a soft hyphen, a direction mark, a zero-width
  space or joiner, or a byte-order mark. The old count takes them as part of a word.
- A `-` or an en dash on its own isn't a sign, so `– 5` repeats `5`. The minus sign `−` is one.

### Tags
- A tag is `<name>`, `</name>`, `<name/>` or `<name attributes>`, or numbered, as `<1>` is.
- In the new count, a tag is text if it or one of its quotes never ends, or if it has bracketed prose
  outside its quotes, as `<a href=u <your name>>` does. Later tags are still tags.
- The new count reads the text around a formatting tag as if that tag weren't there. So
  `<y a=<b>z</b> >` is all tags, as `<y a=z >` is.
- If a quote could belong to either of two tags, one after `=` begins the inner tag's value, and any
  other ends the outer tag's. So `<a title="x <y z">` is a tag, and `<ph text="<a href=">` never ends.
- The old count takes `<b and c>` as a tag, as HTML does, and `<a href="u>` too, though the quote
  never ends. It lets a tag's quote end one in the text before it, as in `x <y a="1 <a href="u">`.

### Scores and prices
- The new score is the share of the longer sentence's words that need no edit, rounded down to a
  whole percent. Swapping two words is two edits. A line with no billable words, such as a lone tag,
  matches nothing.
- The rate has at most six decimal places. Only the total price is rounded, with half a cent going up.

### Cutting into sentences
- A line is cut after the first space, tab or layout tag that follows the `.`, `!` or `?`. Tags before
  the cut stay with the earlier sentence, so `<p>One.</p><p>Two.</p>` is cut between its paragraphs,
  and `<b>One. </b>Two.` before `</b>`. Only the old count and the report can tell.
- Prose in angle brackets is cut as other text is, even where the old count would take it for a tag.
- An uppercase letter is one in Unicode's category Lu. So `Ⅷ`, `Ⓐ` and the titlecase `ǅ` aren't.
- A sign joins only a word of its own sentence.

### XLIFF and TMX
- The byte-order mark decides the encoding, whatever the XML declaration says.
- An element is XLIFF's or TMX's if it's in the root's namespace, or in none, so `<my:ph>` is no
  code. XML isn't well formed if it uses a prefix that it hasn't declared.
- Units are looked for only in a `file`, `body`, `group` or `bin-unit`, and not in a header, a
  skeleton or a tool's own element. A unit with no `source` has no segment, and takes no number.
- A segment's `mrk` inside another is part of the outer one, and one inside a code is lost with it.
  Text between the marks of a `seg-source` isn't billed.
- Only `translate="no"`, spelled just so, locks a segment. On a `segment`, a `mrk` or a `bin-unit`
  it does nothing, and nor does a default that a DOCTYPE gives.
- A layout tag that's only inside a formatting tag, as in `<img alt="a<br>b">`, doesn't make its code
  a line break.
- The languages of every two `file`s have to match, and the job has the most specific. So `en` and
  `en-US` make `en-US`, while `en`, `en-US` and `en-GB` are refused, even with `--from`.
- An empty language is the same as none. A `tuv` with no `xml:lang` goes by its `lang`, as in old
  TMX.
- If any language will do as the target, so will a second `tuv` in the source language, or in none.
