# Reviews

## 8 January 2027, at 0c1f173
Everything here was seen in the built program. As in the ticket, A is `は\い = Yes`, with tempo 320,
gap 8 and a due date of 12 January. B is `おなか+が いた\い+です+か`, stumbled at 240 with a `!` on
おなかが. Each case starts afresh, with a book of A and then B, unless it says otherwise.

### Bugs, worst first
**1. A practice that begins while the records can't be read overwrites the real record once they can.**
- Input: add a line with the byte FF to the records, and start the prompter. It says that they can't
  be read. Practice A cleanly to its end. Take that byte out in another window, and press Esc.
- Right answer: A still has gap 8 and is due on 12 January. README.md says that a practice that's
  clean but not yet due saves nothing besides its tempo.
- What it did: the line became `は\い = tempo 200, gap 1, due 2027-01-09`, as if A were new. The
  warnings went away, nothing said that a record was replaced, and the old one is gone.
- A stumble does it too, even after its practice has been left. With the records unreadable, press
  Enter, Space and Esc on B, mend the file, and press `q`. B should have `stumbled 1 2`, since a
  chunk keeps its `!` until a clean practice. It had `tempo 160, stumbled 2`.

**2. After a correction, a second prompter treats the phrase as new, and a stumble there stops being due.**
- Input: open two prompters on the book, both at the list. In the first, edit A to `はい1 = Yes`.
  Only then, in the second, press Enter, Space and Esc on A. Quit both, and start again.
- Right answer: the practice starts at 320, and the phrase is then `stumbled` (rules 11 and 14).
  Or the second prompter says that the line has changed. NOTES.md makes an exception only for a
  practice that's already open during the correction.
- What it did: the practice started at 160. The second prompter listed `stumbled 160`, with no
  warning. After the restart the row has `in 4 days` and 320, and the stumble is under `は\い`, which
  isn't in the book. Editing the line back to `は\い` then gives `stumbled 160`.
- If the first prompter corrects B instead, `r` in the second reviews it as new at 160, and its list
  then has B as `new` and says "0 are due".
- If the second prompter edits its row for A, which still shows `in 4 days` and 320, to
  `はい[1] = Yes`, the book keeps both versions, and the one just saved is `new` (rule 14).

### For the owner to decide
README.md or NOTES.md allows each of these, but each could hurt.
1. **A forgotten record wins over the one that you're correcting.** The records also have
   `はい1 = tempo 160, gap 1, due 2026-11-01`, and no line of the book has that kana part. Edit A to
   `はい1 = Yes`. Its row goes from `in 4 days` and 320 to `due` and 160, with no warning. Likewise, a
   new phrase takes such a record and stops being new. The ticket says that the record moves, with
   its tempo, gap and date, and that a new phrase stays new. This is the likeliest one to be met:
   every correction before this ticket left such a record behind, and so does another editor.
2. **An edit that you undo can cost another phrase its schedule for good.** Edit B to `は\い = oops`,
   and then back. B is as it was, but A, which you never touched or stumbled on, is now
   `tempo 320, stumbled`. Its gap of 8 and its date are gone, against rule 13.
3. **Correcting one of two lines with the same kana part makes the other new.** Add `は\い = Here`,
   and edit A to `はい1 = Yes`. The untouched line is `new`. It's the same if another editor has
   changed just A's meaning since the prompter started: both versions are kept, and that one is `new`.
4. **A stumble in a practice that's open during another prompter's correction isn't due afterwards.**
   It's saved under the old kana part, and the corrected line still has `in 4 days`.
5. **A kill between the two saves leaves the corrected line `new`, and nothing says why.** It took
   50,000 records to hit that moment. README.md's way of getting the record back works.
6. **A book that's opened through a symbolic link has separate records,** named after the link. Every
   phrase is `new` there, and a correction made there leaves the line `new` under the real name too.
7. **`いちにち3 かい` loses its "three"** and gets a drop, as README.md warns.

### Tried, and found right
- Corrections of a due, an early and a stumbled phrase, `!` marks following their kana, and a review
  afterwards. A correction with unreadable records, and README.md's way to move the record later.
- Two prompters making 20 corrections each at the same time, to different lines.
- A stumble followed by SIGTERM, SIGINT, SIGQUIT, SIGHUP or closing the terminal, and by Ctrl-Z and
  then a kill or closing the terminal. It was saved each time.
- Records that are cut short or reached through a link, a book that's a pipe, file names that aren't
  UTF-8, tabs and escape codes in a line, a paste of several lines, and four settings of the time zone.
- 26 odd phrases, with half-width kana, raised and circled numbers, っ, ん, ー and particles.
- 50,000 phrases with records, and one phrase of 10,000 words with 5,000 marks. Each took a second
  or less to open, correct or begin.
- 6,000 random keys while the screen was resized, down to one cell. Nothing panicked or hung.

Not tried: a full disk, a real power cut, or files that the user isn't allowed to write.

## 8 January 2027, at 2d83de2
A second review of the same code, so the two bugs above still stand. It looked at the practice's
keys and timing, and at saves that fail. Everything here was seen in the built program. A and B are
as above, and C is `きょ\う+は おなか+が いた\い+です+か`. It found one small bug, with two inputs.

### Bug
**1. After Left or Right, Space in the count-in loops and marks the wrong chunk.**
- Input: C has `tempo 160, gap 16, due 2027-01-08`. Press `r`. With the marker on きょうは, press
  Right, and then Space during the count-in.
- Right answer: きょうは loops and gets the `!`. README.md says that during a count-in, Space marks
  the chunk that was just said, and rule 5 says that it's that chunk that loops.
- What it did: おなかが looped, though it hadn't been said, and the record became `stumbled 2`. Left
  didn't move the loop back to きょうは. It's the same outside a review: trip on a chunk that's just
  been added, press Right and Space, and the chunk after it gets the `!`.
- Second input: B is new. Press Enter, and then Left and Space during the first count-in, which Left
  has moved to おなかが.
- Right answer: おなかが loops and gets the `!`. NOTES.md says that before anything has been said,
  Space is for the chunk that the count-in is on.
- What it did: いたいですか looped, and the record became `stumbled 2`.

### For the owner to decide
README.md or NOTES.md allows each of these, or doesn't mention it, but each could hurt.
1. **Two dictionary entries with no space between them get a wrong drop, with no warning.**
   `おなか⓪いたい②` falls after な, in the word that's marked flat. `おはよう[0]ございます[4]` falls
   after う, and not after ま. The second number is counted from the very start. It's an easy slip,
   since Japanese is written without spaces.
2. **Closing a forgotten prompter undoes a later clean practice.** Stumble on A, play it to its end,
   and leave that screen open. In a second prompter, practice A cleanly, so that it's due tomorrow.
   When the first gets SIGHUP, it saves the old stumble again, and A is back to `stumbled`.
3. **A stumble that's marked just after a stage's last beat doesn't hold the next chunk back.** On B,
   press Space in the count-in that follows the second いたいですか. It loops, but then rejoins
   おなかが, which hasn't been said yet, and the whole phrase follows. The stage that had the stumble
   isn't said again. Rule 5 holds only if a chunk counts as added once its count-in starts.
4. **A stumble isn't saved until its practice ends or is left.** Press Enter, Space and Enter on A, so
   that it's paused with its `!` drawn, and send SIGKILL. Its record is still due on 12 January.
5. **The list can't show a `!` past a phrase's first line.** At 80 columns, stumble on the last chunk
   of the example `この くすり+は しょくご+に の\んで くださ\い`. The row has `stumbled`, but the
   drawing has only a ↓, and Down is the list's key for the next phrase.
6. **A book that's renamed while it's open is made again at the next edit,** with only the edited
   line, and with no warning. The renamed book is whole, but doesn't get that edit. Similarly, a save
   parts a book from its hard links.
7. **A private book's phrases can be read in its records.** A book with mode 600 got records with 644.

### Tried, and found right
- The real time between beats at tempo 480, in building, looping and rejoining passes. Each was
  within 2 ms of its length, or 5 ms in a book of 50,000 phrases with records.
- Saves that fail at a limit on file size, in place of a full disk. The screen said so, the draft
  stayed open, the stumble stayed due for the run, and neither file was damaged.
- Another process holding the records' lock during a stumble, a clean end and a correction. SIGTERM
  during the wait lost nothing, and a waiting stumble followed its correction.
- Midnight passing while the editor is open, and then a review of the phrase that had become due.
- The marker staying in sight through a long phrase, on screens from 80×24 down to 24×16 and 80×12.
- The mouse, Tab, Ctrl-J and Alt-Enter, and pasting into the list and the question before deleting.
- Ten odd or long file names, and a link to a book that doesn't exist yet.
- A book with a line of 4 MB and a word of 300,000 kana. No step took over two seconds.

Still not tried: a real full disk or power cut, or files that the user isn't allowed to write.
