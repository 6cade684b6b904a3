# Notes

## Rules that must always hold
1. **The beats are right.** A small ya, yu or yo shares the beat before it. A small tsu or a long
   vowel mark gets its own. No kana is lost or moved.
2. **The pitch falls where I marked it,** and nowhere else in that word.
3. **I'm never asked to start in the middle of a word,** and the chunks leave nothing out.
4. **A phrase grows from its end,** one chunk at a time. In a review, though, a phrase that's
   neither new nor stumbled starts at its last stage. And Space goes back to the stage that I was on.
5. **Space loops the chunk that I was saying, slowly,** and nothing new is added until it has
   rejoined its neighbors.
6. **Slowing down keeps the rhythm.** Every beat of a pass is as long as every other, at any speed.
7. **I never lose a phrase** that I didn't delete.
8. **The greetings and particles that README.md lists end in `wa`,** however I mark their drop. A は
   or へ that stands alone after a + is `wa` or `e`. Every other は is `ha`. How a は is read never
   changes the kana, beats, pitch or chunks.
9. **A plain number with kana right after it is never taken for a drop.** Kana includes half-width
   kana, ー, and signs that are read as kana, such as ㌘.
10. **A saved line that's refused stays in my book as I wrote it,** listed with its reason, until I
    change it. That goes for one that an earlier version accepted, too.
11. **A phrase that I stumbled on stays due** until I've practiced it cleanly. If I delete its line,
    or change it into another line that has a record, the stumble waits with its kana part.
12. **Practicing a phrase before it's due never puts its date off.**
13. **Practicing never changes my book,** and saving one record never changes or loses another.
14. **A phrase that I correct in the prompter never goes back to `new`,** while the records can be
    saved.
15. **An edit that I cancel, or that isn't saved in my book, changes no record.**
16. **The prompter writes only my book and its records,** though its limits allow any file.
17. **Correcting one line never changes or takes away a record that another line has.**
18. **A phrase that has a record is never saved as if it were new,** unless it got that record from
    outside this prompter after its practice had begun. In that case the later save wins.

## Other rules
- The prompter has no dictionary, so a word is what the learner puts between spaces, together with
  the particles that she joins to it.
- The pitch is Tokyo's, as dictionaries draw it, one word at a time. The rise of a question and the
  gradual fall of a long sentence aren't drawn.
- A chunk takes whole words from the end while they fit in six beats. A longer word stands alone.
- A loanword's small vowel, as in ティ, shares a beat. A pair that isn't a Japanese sound, such as
  かゃ or ねぇ, is refused, as are kanji, Latin letters and a mark in the middle of a beat.
- A word has one drop at most. A number counts beats from the start of the word, or from its last +.
  A 0 adds no drop, and doesn't cancel one that's marked.
- Two accents in a row, as in `でんしゃ⓪①`, are refused, and the learner is told to keep the first.
  So is any number of two or more digits that begins with 0, such as `01`, `[01]` or `⁰¹`. 10 is ten.
- Two numbers in one piece get the advice to put a space between the words only if the phrase has no
  other mistake. So `ねつ②いたい②` is told that a word drops only once.
- A raised digit isn't a plain number, so the ² of `ねつ²は` marks a drop.
- `'`, `’`, `↓` and `¥` also mark a drop. Full-width marks and half-width kana are accepted.
- Commas, full stops, `?` and `!` end a word and take no beat.
- Letters are Hepburn and follow the kana, so おう is `o u`. A small tsu shows the consonant that it
  holds, or `'` if there's none. It holds the next beat as that beat is read, so `あっ+は` is
  `a w wa`, and `あっ+へ` is `a ' e`.
- The tempo goes from 60 to 480 beats a minute, in steps of 20.
- Changing the tempo, or going on after a pause, counts the pass in again. Suspending the program
  with Ctrl-Z is a pause. A stop from outside the program, or the machine sleeping, isn't.
- A chunk rejoins only the neighbors that have been added so far. At the first stage, it's just said
  alone at 80% speed.
- A moved loop takes the stumble with it, so rule 5 then applies to the chunk that it's moved to.
- Left or Right, pressed while a chunk rejoins, isn't saved for later.
- A stumble during a rejoining pass starts a new loop. The rejoining pass after that loop also takes
  in all of the one that was cut short. Space in the count-in that follows a rejoining pass does the
  same, since it acts as if it were pressed on that pass's last beat.
- Space during a count-in doesn't undo a change of tempo, or the practice's having reached its end.
- After rejoining, the stage that was interrupted is said twice from the start.
- A line of the file that has a mistake can't be practiced. A draft that has one can't be saved.
- A change is saved at once, into what the file holds then. If another program has rewritten the
  line being edited, both versions are kept. If the save fails, the draft stays open.
- The file has to be UTF-8. Its lines may end in LF, CR LF or CR, and begin with a byte-order mark.
  Saving writes LF line endings, and drops those marks.
- The book has changed if its phrases' lines differ in any way, including their meanings, spaces and
  order. Comments, blank lines and line endings don't count. The selection then follows its line, or
  keeps its row if that line is gone. A book that isn't a plain file, such as a pipe, is read once.
- The records are read again whenever a practice or a review begins, or the list comes back.
- For one phrase, the later save wins whole, except that a save of only the tempo changes just that,
  in the record that the file holds by then. So does leaving a clean practice that was saved at its
  end. Neither clears a stumble that another prompter has saved. And a practice that began while
  the records couldn't be read adds its `!` marks to those that its first save finds.
- A practice that begins while the records can't be read starts from the record that was last read,
  if any. The tempo of the record that it finds stays, even if it was clean and due, or I pressed Up
  or Down. If it's saved a second time, it's judged against what its first save found.
- A practice that runs past midnight is dated by the day that it began on, both for whether it was
  due and for its next due date.
- A practice that has reached its end still counts as having done so if Right starts it again.
- Each press of Space is a stumble of its own, so a loop that's moved after a second press leaves
  the first one's `!`.
- A signal, or closing the terminal, leaves a practice as Ctrl-C does.
- A stumble that can't be saved is kept for the rest of the run, and is tried again with each save
  and on quitting. Any other result that can't be saved by the time I leave the phrase is dropped.
- Saving an edit that changes a line's kana part moves the record that's saved at that moment. Its
  tempo, gap and date stay. A chunk has a `!` if one that was drawn with the same kana had one, so
  hiragana and katakana differ, and a refused line has none to pass on.
- A line that's corrected to another's kana part brings its record along if that has none, so both
  lines then have it.
- A record that can't be moved stays with the old kana part, and the move isn't tried again. If it's
  stumbled, the corrected phrase gets a stumble that's kept like any other that can't be saved.
  When that's saved, the rules for a correction decide what it does to a record that's there.
- An edit that says "Not saved" moves no record, even if the disk failed after taking the new line.
- Only phrases that are in the book, and aren't refused, count as due or give the next due date.
  "Still due" after a review counts the whole book.
- In a review, stumbled phrases go in book order, and new lines with one kana part come up once.
- If the machine's time zone isn't known, dates are in UTC, and the list says so.
