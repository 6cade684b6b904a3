# Japanese Rhythm Prompter

This program helps you to say Japanese phrases with the right rhythm and pitch. You type a phrase in
kana, and mark where your dictionary says that its pitch drops. The prompter divides the phrase into
equal beats, and moves a marker along its high and low pitch for you to speak along. It remembers
where you stumbled, and which phrases are due for more practice.

## Your first phrase
You need Stet, and a terminal that can show kana. From this folder, build the program and start it
with the name of a file for your phrases. That file is your *book*, and it's made when you add your
first phrase.

    stet build -o tmp/prompter
    tmp/prompter tmp/phrases.txt

Press `a`, type or paste this line, and press Enter to save it:

    おなか+が いた\い+です+か = Does your stomach hurt?

The space separates two words, each `+` joins a particle or an ending to its word, and the `\` marks
the drop in pitch after た. The meaning comes after the `=`.

Press Enter again to practice it. After a count of three, the marker `●` begins to move:

    Say the last 1 of 2 chunks (1/2)

    high ·····╭─○────○────○·······╭ ● ─╮···················
              │                   │    │
    low  ··○──╯················○──╯····╰─○────○────○────○··
           お   な   か   が   い   た   い   で   す   か
           o    na   ka   ga   i    ta   i    de   su   ka
          └─────────────────┘ └───────────────────────────┘

Each circle is a beat. Each bracket is a *chunk*, which is one or more whole words that you say in
one go. Say いたいですか twice with the marker, and then the whole phrase twice. If you trip, you can
press Space to go over that chunk slowly.

When the screen says "That's the whole phrase", press Esc to go back to the list. If you didn't
stumble, the phrase's row now says `in 1 day`, which is when it's next due. Press `q` to quit.

To try ten phrases for a hospital ward, start the prompter on a copy of the sample book:

    cp examples/ward.txt tmp/ward.txt
    tmp/prompter tmp/ward.txt

## The list
The list shows the phrases in your book. Up and Down select one, Enter practices it, `e` edits it and
`d` deletes it. Press `a` to add a phrase, `r` to review what's due, and `q` to quit.

You can also edit the book yourself. It has one phrase on each line, and lines that begin with `#`
are comments.

## Writing a phrase
| Write | What it does |
|-|-|
| `おなかが いたい` | A space separates words. A word with no mark is flat, which means that it has no drop. |
| `いた\い` or `いたꜜい` | The mark shows the drop, and goes after the last high beat. |
| `いたい2`, `いたい[2]` or `いたい②` | The dictionary's number can show the drop instead. If it lists several, give just one. |
| `ねつ\+は` | A + joins a particle to its word, so that は is read as wa, and へ as e. |
| `は\い = Yes` | The meaning follows an equals sign. |

What comes before the `=`, with its marks and numbers, is the line's *kana part*. A *piece* is a
whole word that has no +, or one of the parts that the + signs divide a word into.

Spell out any number that you say: write `さんかい`, and not `3かい`. A plain number, in ordinary or
full-width digits, is refused if kana comes right after it. If it marks a drop, put a + after it, or
put it in brackets or a circle. Numbers in the meaning don't matter.

That check has a limit. A number that's followed by a +, a space, punctuation or the phrase's end is
always taken for a drop, so in `いちにち3 かい`, the 3 still marks one.

Put a space between two entries from your dictionary. A piece that has two numbers, such as
`おなか⓪いたい②`, is refused. A missing space isn't otherwise noticed: `おなかいたい②` is read as one
word, and falls after な.

### When は is wa
When a piece is exactly one of these, its last beat is `wa`:

こんにちは, こんばんは, それでは, じつは, または, では, には, とは, のは, からは, までは, よりは

Drop marks and numbers don't count when a piece is compared, and katakana is read like hiragana. So
`コンニチハ`, `それで\は` and `ここ+には` all end in `wa`.

Any other particle は or へ needs a + of its own, since the prompter doesn't guess. `ねつ2+は` is
`ne tsu wa`, but `ねつ[2]は` is `ne tsu ha`, and `ここには` is `ko ko ni ha`.

## Practicing
A phrase is built up from its end. You say the last chunk twice, then the last two chunks twice, and
so on up to the whole phrase. Each of those lengths is a *stage*. Each run of the marker is a
*pass*, and it begins with a *count-in* of three beats. The *tempo* is the number of beats in a
minute.

If you trip, press Space to mark a *stumble*. That chunk *loops* three times at 60% speed. It then
*rejoins* its neighbors, in one pass at 80%, and the building goes on.

| Key | What it does |
|-|-|
| Space | It marks a stumble on the chunk under the marker. If you've paused, it also ends the pause and starts the slow loop. |
| Left, Right | They add or remove a chunk. During a loop, they move the loop to the next chunk that way. While a chunk rejoins, they do nothing. |
| Up, Down | They change the tempo, which goes from 60 to 480. |
| Enter | It pauses or goes on. After the last pass, it moves to the next phrase. |
| Esc | It goes back to the list. |

You can press Space a little late. During a count-in, it acts as if you'd pressed it on the last beat
that the marker was on, so it undoes any adding or removing of chunks since. Before anything has been
said, it's for the chunk that the count-in is on. In the count-in of a loop or a rejoining pass, it's
for the chunk that's looping or was just said.

## Records
A phrase's *record* says how it has gone. It has a tempo, a due date and a *gap*, which is the number
of days from one practice to the next. It belongs to the exact kana part of the line, so you can move
the line, change its meaning, or delete it and add it again. A phrase with no record is *new*.

A phrase starts at its record's tempo. A new one starts where you left this run's last new one, or
at 160. A practice is saved when it reaches its end, and when you leave it, even by Ctrl-C. It's
*clean* if it reached its end with no stumble.

| The practice | What's saved, besides its tempo |
|-|-|
| You marked a stumble, even after the end. | The phrase is *stumbled*, and is due on any date. The chunk has a `!` in its bracket until a clean practice. |
| It's clean, and the phrase was new or stumbled. | It's due tomorrow, with a gap of 1 day. |
| It's clean, and the phrase was due. | The gap doubles, up to 32 days, and it's due that many days from today. |
| It's unfinished, or clean but not yet due. | Nothing else is saved. A new phrase stays new. |

A clean practice of a new or due phrase also raises its tempo by 40, but never past 400, and not if
it was stumbled. Each row of the list shows `new`, `stumbled`, `due`, `in N days` or `mistake`, and
its record's tempo.

### The review
`r` goes through the stumbled phrases, then the other due ones from the earliest date, and then five
new ones at most. A phrase that's neither new nor stumbled is just said whole twice. After the last
pass, Enter goes to the review's next phrase. Esc ends the review.

### Correcting a phrase
When you edit a line with `e` and save it with a different kana part, its record moves to the new
one, however much you changed. The tempo, gap and due date stay as they were, and a stumbled phrase
is still stumbled. A chunk has a `!` if a chunk with just the same kana, as they're drawn, had one.

Adding and deleting move no record. Nor does changing the book with another editor, where the
prompter can't tell a correction from a different phrase. The changed line is then new, and the
record stays with the old kana part.

## Rare cases
### Correcting a phrase when another line or record is in the way
- If another line has the new kana part, with a record, your line shares that record, unchanged. Your
  old one stays with the old kana part, stumble and all, as it does after a delete.
- If the new kana part has a record but no line, your line takes that one, and the old kana part
  keeps its own. If that would leave no line with your stumble, the record that your line takes
  becomes stumbled.
- If another line still has the old kana part, it keeps its record. Your line gets a copy, unless
  the new kana part already has one.

### Changing the book while the prompter is open
In the list, Enter, `r` and `e` look at the book first. If its phrases have changed, the list shows
them afresh and says so, and nothing starts until you press again. If it's missing or can't be read,
they go on with the phrases that are listed. So does a practice, review or edit that's already open,
and so does Enter for the next phrase.

### Editing the file of records
The records of `phrases.txt` are in `phrases.txt.progress`, which is UTF-8 text with a line for each:

    は\い = tempo 200, gap 1, due 2027-01-09
    おなか+が いた\い+です+か = tempo 240, stumbled 1 2

The tempo is from 60 to 480, and the gap from 1 to 32. After `stumbled` come the chunks that have a
`!`, if any, counted from 1 at the start of the phrase. A stumbled phrase needs no gap or date. If a
phrase has several lines, the last one counts. Any other line is kept and ignored. As in the book,
saving writes LF endings.

### When the records can't be read or saved
The screen says so, and you can still practice. A practice that began while they couldn't be read is
judged against the record that's there when it's first saved, and leaves that record's tempo alone.
If there's none, the phrase is new.

A correction is still saved in your book, and the list says what's wrong. The record stays with the
old kana part, as it does if the power fails between saving the book and saving the records. To move
it later, change the line back with `e` before you practice it, and correct it again.

### Two prompters at once
Two prompters keep each other's records, and for the same phrase the later save wins. If another
prompter corrects a line while you're practicing it, or before your review or Enter moves on to it,
your practice is saved under the old kana part, where a stumble isn't due.

## What's proved
Stet's compiler proves the following for every input, when you run `stet prove`.

**Reading a phrase.** These proofs start from the kana part of a line, once half-width kana, full-width
marks and circled numbers have been turned into the usual ones (Unicode's NFKC). Whether a number is
plain or circled is judged before that.
- The beats have just the kana that you typed, in order. A small ya, yu or yo shares the beat before
  it, and a small tsu or a long vowel mark gets its own.
- Words begin where you separated them, and nowhere else.
- A drop follows each beat that you marked or numbered, and no other. A word's pitch falls there and
  nowhere else, and doesn't rise again.
- A misplaced mark, number, + or small kana, a second drop in a word, a second number in a piece, a
  circled number next to another number, a number of several digits that begins with 0, a plain
  number with kana right after it, or a character that isn't part of the notation is always refused.
  A phrase that has kana and none of those is accepted, unless it's refused for a sound, as かゃ is.
  Which sounds are accepted, and which reason a mistake gets, are only tested.

**Practicing.**
- No chunk begins inside a word, and every beat is in exactly one chunk. Every pass begins where a
  chunk does.
- Left to itself, practice starts with the last chunk and grows by one chunk every two passes. By
  hand, it also grows or shrinks one chunk at a time. In a review, though, a phrase that's neither
  new nor stumbled starts whole, and a stumble can undo several of those steps.
- A stumble loops the chunk under the marker three times, with beats at least half as long again.
  The chunk then rejoins the neighbors that have been added. If you move the loop, it's the chunk
  that you move it to that loops and rejoins.
- Outside a loop or a rejoining pass, a stumble during a count-in has the chunk and the stage that it
  would have had on the last beat. Before anything has been said, it loops the count-in's chunk.
- From a stumble until a rejoining pass has been played to its end, no chunk is added or removed,
  whatever you do short of leaving the phrase. If another stumble cuts that pass short, the next
  rejoining pass takes in all of it.
- The marker moves one beat at a time, and all the beats of a pass are given the same length.
  Anything that changes the pass or its speed counts it in again.

**The book.**
- Adding, editing or deleting a line leaves the book's other lines as they were. Saving an edit can
  replace only a line with exactly the text that the edit began with.
- Nothing but a save writes to a file, and a save is one update of the whole book, or of the whole
  file of records.

**Records.** The proofs here and under Corrections say what a record should become. It's only tested
that they're given the right record, date, tempo and stumbles, and that the result reaches the file.
- Every stumble is remembered to the end of its practice. Moving a loop moves only the latest.
- A practice's tempo, gap, due date and `!` marks are worked out by the rules under Records.
- A practice that began while the records couldn't be read is first saved by those rules, applied to
  the record that the save finds, and that record keeps its tempo. What happens when an earlier
  stumble is waiting to be saved with it is only tested.
- A stumble makes its record due on every date, and an unfinished practice never clears a stumble.
- A practice before the due date never puts that date off.
- Saving a record leaves every line of the file as it was, except for lines that are read as that
  phrase's record.
- Starting, saving or leaving a practice writes to no file but the records.

**Corrections.**
- The records of the old and new kana parts, and their `!` marks, are worked out by the rules for
  correcting a phrase, including the rare cases. So your tempo, gap and due date carry over only if
  the new kana part has no record yet.
- A record that another line has is never changed or taken away.
- Moving a record loses no line of the file, except for lines that are read as the record of one of
  those two kana parts.
- A record is moved in the file only after an edited line has been saved in the book.

## What's only tested
These parts have tests and no proofs. `stet test --scripts` runs them.

- Tests check that a line is cut at its `=`, that phrases are told from comments, and that a refused
  line is listed with its reason.
- The Latin letters are only tested, including when は is `wa`, and what a small tsu holds.
- The drawing is only tested. Generated phrases are drawn at many widths, and their kana, words and
  drops are read back from the screen.
- Tests check which key does what, such as that only `y` deletes. They also cover pausing, and the
  timer that plays the beats.
- Tests turn both files into lines and back, and check what a power cut, a full disk or saves at the
  same time do to them.
- The name of the file of records is only tested, and so are writing and reading its lines.
- Tests check that a practice gets the right record, starting tempo and date. They also cover when
  it's saved, what a second save of it changes, noticing that the records can't be read, and keeping
  a stumble whose save failed. Generated days of practice are compared with a plain model.
- It's only tested that a correction does move its record, so that the phrase isn't new. That takes
  in finding both records, their chunks' kana and whether another line has either kana part, writing
  the result, and what a failed save or a signal does. Generated corrections are compared with the
  same model.
- It's only tested that the list notices when the book has changed.
- Tests check the list's statuses and counts, which phrases a review takes and in what order, and
  when it ends.

It's checked at run time that a phrase has a first beat, that this begins a word, and that a review
reaches no line with a mistake. Indexes and arithmetic are checked then too, where the compiler can't
show that they're safe. Nothing proves that the program never panics or hangs.
