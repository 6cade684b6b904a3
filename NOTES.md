# Notes

## Rules that must always hold
1. **The beats are right.** A small ya, yu or yo shares the beat before it. A small tsu or a long
   vowel mark gets its own. No kana is lost or moved.
2. **The pitch falls where I marked it,** and nowhere else in that word.
3. **I'm never asked to start in the middle of a word,** and the chunks leave nothing out.
4. **A phrase grows from its end,** one chunk at a time. In a review, though, a phrase that's
   neither new nor stumbled starts at its last stage. And Space goes back to the stage that I was on.
5. **Space loops the chunk that I was saying, slowly,** and nothing new is added until it has
   rejoined its neighbors.
6. **Slowing down keeps the rhythm.** Every beat of a pass is as long as every other, at any speed.
7. **I never lose a phrase** that I didn't delete.
8. **The greetings and particles that README.md lists end in `wa`,** however I mark their drop. A は
   or へ that stands alone after a + is `wa` or `e`. Every other は is `ha`. How a は is read never
   changes the kana, beats, pitch or chunks.
9. **A plain number with kana right after it is never taken for a drop.** Kana includes half-width
   kana, ー, and signs that are read as kana, such as ㌘.
10. **A saved line that's refused stays in my book as I wrote it,** listed with its reason, until I
    change it. That goes for one that an earlier version accepted, too.
11. **A phrase that I stumbled on stays due** until I've practiced it cleanly. If I delete its line,
    or change it into another line that has a record, the stumble waits with its kana part.
12. **Practicing a phrase before it's due never puts its date off.**
13. **Practicing never changes my book,** and saving one record never changes or loses another.
14. **A phrase that I correct in the prompter never goes back to `new`,** while the records can be
    saved.
15. **An edit that I cancel, or that isn't saved in my book, changes no record.**
16. **The prompter writes only my book and its records,** though its limits allow any file.
17. **Correcting one line never changes or takes away a record that another line has.**
18. **A phrase that has a record is never saved as if it were new,** unless it got that record from
    outside this prompter after its practice had begun. In that case the later save wins.

## Other rules
### Reading a phrase
- The pitch is Tokyo's, as dictionaries draw it, one word at a time. The rise of a question and the
  gradual fall of a long sentence aren't drawn.
- The prompter has no dictionary, so a word ends only at a space, a comma, a full stop, `?` or `!`.
  None of those takes a beat.
- A chunk takes whole words from the end while they fit in six beats. A longer word stands alone.
- A loanword's small vowel, as in ティ, shares a beat. A pair that isn't a Japanese sound, such as
  かゃ or ねぇ, is refused, as are kanji, Latin letters and a mark in the middle of a beat.
- `'`, `’`, `↓` and `¥` also mark a drop. A raised digit does too, even before kana, as in `ねつ²は`.
- A number counts beats from the start of its piece. A 0 adds no drop, and doesn't cancel one that's
  marked.
- Two accents in a row, such as `⓪①`, `01`, `[01]` or `⁰¹`, get the advice to keep the first, though
  10 is ten. Two numbers apart in one piece get the advice to add a space, unless the phrase has
  another mistake. So `ねつ②いたい②` is told that a word drops only once.
- Letters are Hepburn and follow the kana, so おう is `o u`. A small tsu shows the consonant that it
  holds, or `'` if there's none. It holds the next beat as that beat is read, so `あっ+は` is
  `a w wa`, and `あっ+へ` is `a ' e`.

### Practicing
- Up and Down change the tempo by 20, unless that would take it out of its range.
- Going on after a pause counts the pass in again. Ctrl-Z is a pause. A stop from outside the
  program, or the machine sleeping, isn't.
- A chunk that has no neighbor yet rejoins by being said alone at 80% speed. After any rejoining, the
  stage that was interrupted is said twice from the start.
- Each press of Space is a stumble of its own, and starts a new loop. A moved loop takes just that
  stumble, and its `!`, along. Space in the count-in after a rejoining pass counts as cutting that
  pass short.
- Space doesn't undo a change of tempo. Nor does any key undo a practice's having reached its end.
- A signal, or closing the terminal, leaves a practice as Ctrl-C does.

### The book
- A line that has a mistake can't be practiced, and a draft that has one can't be saved.
- A change is saved at once, into what the file holds then. If another program has rewritten the
  line being edited, both versions are kept. If the save fails, the draft or the question before
  deleting stays open.
- The book has to be UTF-8. Its lines may end in LF, CR LF or CR, and begin with a byte-order mark,
  which saving drops.
- The book has changed if its phrases' lines differ in any way, including their meanings, spaces and
  order. Comments, blank lines and line endings don't count. The selection then follows its line, or
  keeps its row if that line is gone. A book that isn't a plain file, such as a pipe, is read once.

### Records and reviews
- The records are read again whenever a practice or a review begins, or the list comes back.
- A practice that runs past midnight is dated by the day that it began on, both for whether it was
  due and for its next due date. If the time zone isn't known, dates are in UTC, and the list says so.
- **Which save wins.** The later one replaces the whole record, even one that a correction has just
  moved there, with two exceptions:
  - A save of only the tempo changes just that, in the record that the file holds by then. So does
    leaving a clean practice that was saved at its end. Neither clears another prompter's stumble.
  - A practice that began while the records couldn't be read adds its `!` marks to the record that
    its first save finds, and any second save is judged against that record too. It starts from the
    record that was last read, if any. Neither a rise of 40 nor Up and Down changes a found tempo.
- A stumble that can't be saved is kept for the rest of the run, and is tried again with each save
  and on quitting. Any other result that can't be saved by the time I leave the phrase is dropped.
- **A correction** moves the record that's saved at that moment, even to another line's kana part if
  that has none. For its `!` marks, hiragana and katakana differ, and a refused line has none to pass
  on. An edit that says "Not saved" moves nothing, even if the disk failed after taking the new line.
  A move that fails isn't tried again, but its stumble is kept for the corrected phrase like any
  other that can't be saved, and the rules for a correction decide what it does to a record there.
- Only phrases that are in the book, and aren't refused, count as due or give the next due date.
  "Still due" after a review counts the whole book.
- In a review, stumbled phrases go in book order, and new lines with one kana part come up once.
