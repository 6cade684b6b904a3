# Reviews

## 8 January 2027, at 0c1f173
Everything here was seen in the built program. As in the ticket, A is `は\い = Yes`, with tempo 320,
gap 8 and a due date of 12 January. B is `おなか+が いた\い+です+か`, stumbled at 240 with a `!` on
おなかが. Each case starts afresh, with a book of A and then B, unless it says otherwise.

### Bugs, worst first
**1. A practice that begins while the records can't be read overwrites the real record once they can.**
- Input: add a line with the byte FF to the records, and start the prompter. It says that they can't
  be read. Practice A cleanly to its end. Take that byte out in another window, and press Esc.
- Right answer: A still has gap 8 and is due on 12 January. README.md says that a practice that's
  clean but not yet due saves nothing besides its tempo.
- What it did: the line became `は\い = tempo 200, gap 1, due 2027-01-09`, as if A were new. The
  warnings went away, nothing said that a record was replaced, and the old one is gone.
- A stumble does it too, even after its practice has been left. With the records unreadable, press
  Enter, Space and Esc on B, mend the file, and press `q`. B should have `stumbled 1 2`, since a
  chunk keeps its `!` until a clean practice. It had `tempo 160, stumbled 2`.

**2. After a correction, a second prompter treats the phrase as new, and a stumble there stops being due.**
- Input: open two prompters on the book, both at the list. In the first, edit A to `はい1 = Yes`.
  Only then, in the second, press Enter, Space and Esc on A. Quit both, and start again.
- Right answer: the practice starts at 320, and the phrase is then `stumbled` (rules 11 and 14).
  Or the second prompter says that the line has changed. NOTES.md makes an exception only for a
  practice that's already open during the correction.
- What it did: the practice started at 160. The second prompter listed `stumbled 160`, with no
  warning. After the restart the row has `in 4 days` and 320, and the stumble is under `は\い`, which
  isn't in the book. Editing the line back to `は\い` then gives `stumbled 160`.
- If the first prompter corrects B instead, `r` in the second reviews it as new at 160, and its list
  then has B as `new` and says "0 are due".
- If the second prompter edits its row for A, which still shows `in 4 days` and 320, to
  `はい[1] = Yes`, the book keeps both versions, and the one just saved is `new` (rule 14).

### For the owner to decide
README.md or NOTES.md allows each of these, but each could hurt.
1. **A forgotten record wins over the one that you're correcting.** The records also have
   `はい1 = tempo 160, gap 1, due 2026-11-01`, and no line of the book has that kana part. Edit A to
   `はい1 = Yes`. Its row goes from `in 4 days` and 320 to `due` and 160, with no warning. Likewise, a
   new phrase takes such a record and stops being new. The ticket says that the record moves, with
   its tempo, gap and date, and that a new phrase stays new. This is the likeliest one to be met:
   every correction before this ticket left such a record behind, and so does another editor.
2. **An edit that you undo can cost another phrase its schedule for good.** Edit B to `は\い = oops`,
   and then back. B is as it was, but A, which you never touched or stumbled on, is now
   `tempo 320, stumbled`. Its gap of 8 and its date are gone, against rule 13.
3. **Correcting one of two lines with the same kana part makes the other new.** Add `は\い = Here`,
   and edit A to `はい1 = Yes`. The untouched line is `new`. It's the same if another editor has
   changed just A's meaning since the prompter started: both versions are kept, and that one is `new`.
4. **A stumble in a practice that's open during another prompter's correction isn't due afterwards.**
   It's saved under the old kana part, and the corrected line still has `in 4 days`.
5. **A kill between the two saves leaves the corrected line `new`, and nothing says why.** It took
   50,000 records to hit that moment. README.md's way of getting the record back works.
6. **A book that's opened through a symbolic link has separate records,** named after the link. Every
   phrase is `new` there, and a correction made there leaves the line `new` under the real name too.
7. **`いちにち3 かい` loses its "three"** and gets a drop, as README.md warns.

### Tried, and found right
- Corrections of a due, an early and a stumbled phrase, `!` marks following their kana, and a review
  afterwards. A correction with unreadable records, and README.md's way to move the record later.
- Two prompters making 20 corrections each at the same time, to different lines.
- A stumble followed by SIGTERM, SIGINT, SIGQUIT, SIGHUP or closing the terminal, and by Ctrl-Z and
  then a kill or closing the terminal. It was saved each time.
- Records that are cut short or reached through a link, a book that's a pipe, file names that aren't
  UTF-8, tabs and escape codes in a line, a paste of several lines, and four settings of the time zone.
- 26 odd phrases, with half-width kana, raised and circled numbers, っ, ん, ー and particles.
- 50,000 phrases with records, and one phrase of 10,000 words with 5,000 marks. Each took a second
  or less to open, correct or begin.
- 6,000 random keys while the screen was resized, down to one cell. Nothing panicked or hung.

Not tried: a full disk, a real power cut, or files that the user isn't allowed to write.
