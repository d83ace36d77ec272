# Notes

## Open questions
- **Is there a real old module?** None was supplied, so legacy/quoting.py was written first, from
  SPEC.md's description. Its bands and their shares of the rate are usual ones in the trade, and
  not the owner's. It compares a sentence with the memory only, and never with the rest of the job.
- **Is `<br/>` a formatting tag?** It's taken as one. No tag may change the count, so no tag parts
  two words, and `one<br/>two` is one word. `one <br/>two` is two.
- **Should a repeat within the job have its own rate?** The old rate function has none, so it's paid
  as a 100% match with the memory is.
- **Are there jobs in Chinese, Japanese or Thai?** Both counts find words by the spaces between
  them, so neither suits a language that's billed by the character.

## Rules that must always hold
1. Every billable word falls into exactly one rate band.
2. The first appearance of a sentence is never discounted as a repeat of a later one.
3. Changing only formatting tags never changes the new word count.
4. A discount is earned by the closest sentence in the memory or earlier in the job, by word-level
   edit distance.
5. Every sentence that moved to a different rate is shown, beside the match that earned its discount.
6. Both counts are priced by the old rate function.
