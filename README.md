# Japanese Rhythm Prompter

A reading guide for the terminal. It divides a Japanese phrase into equal beats, and moves a marker
along its high and low pitch for you to speak along.

    high ··○──╮··············╭ ● ─╮··············
              │              │    │
    low  ·····╰─○────○····○──╯····╰─○────○────○··
          きょ  う   は   い   た   い   で   す
          kyo   u    wa   i    ta   i    de   su
          └────────────┘ └──────────────────────┘

## Running it
You need a terminal that can show kana. Build the program, and give it a file for your phrases:

    stet build -o tmp/prompter
    cp examples/ward.txt tmp/phrases.txt
    tmp/prompter tmp/phrases.txt

A file that doesn't exist is made when you add your first phrase. In the list, Enter practices a
phrase, `a` adds one, `e` edits, `d` deletes and `q` quits. You can also edit the file yourself. It
has one phrase on each line, and lines that begin with `#` are comments.

## Writing a phrase
| Write | To |
|-|-|
| `おなかが いたい` | Separate words with spaces. A word with no mark is flat. |
| `いた\い` or `いたꜜい` | Mark the drop, after the last high beat. |
| `いたい2`, `いたい[2]` or `いたい②` | Or give the dictionary's number. If it lists several, give just one. |
| `ねつ\+は` | Join a particle to its word, so that は is read as wa, and へ as e. |
| `は\い = Yes` | Add the meaning. |

Spell out any number that you say: `さんかい`, and not `3かい`. A plain number, in ordinary or
full-width digits, is refused if kana comes right after it. If it marks a drop, put a + after it, or
put it in brackets or a circle. Numbers in the meaning don't matter.

That check has a limit. A number that's followed by a +, a space, punctuation or the phrase's end is
always taken for a drop, so in `いちにち3 かい`, the 3 still marks one.

### When は is wa
A *piece* is a whole word that has no +, or what the + signs divide a word into. When a piece is
exactly one of these, its last beat is `wa`:

こんにちは, こんばんは, それでは, じつは, または, では, には, とは, のは, からは, までは, よりは

Drop marks and numbers don't count when a piece is compared, and katakana is read like hiragana. So
`コンニチハ`, `それで\は` and `ここ+には` all end in `wa`.

Any other particle は or へ needs a + of its own, since the prompter doesn't guess. `ねつ2+は` is
`ne tsu wa`, but `ねつ[2]は` is `ne tsu ha`, and `ここには` is `ko ko ni ha`.

## Practicing
Each pass is counted in. You say the last chunk twice, then the last two chunks twice, and so on up
to the whole phrase. If you mark a stumble, that chunk loops three times at 60% speed, and is said
once with its neighbors at 80%. Then the building goes on.

| Key | What it does |
|-|-|
| Space | Marks a stumble on the chunk under the marker, or during a count-in, the one just said. If you've paused, it also ends the pause and starts the slow loop |
| Left, Right | Adds or removes a chunk. During a loop, moves the loop to the next chunk that way. While a chunk rejoins, does nothing |
| Up, Down | Changes the tempo |
| Enter | Pauses or goes on. After the last pass, moves to the next phrase |
| Esc | Goes back to the list |

## What's proved
**Reading a phrase.** These start from the kana part of a line, once half-width kana, full-width
marks and circled numbers have been turned into the usual ones (Unicode's NFKC). Whether a number is
plain or circled is judged before that.
- The beats have just the kana that you typed, in order. A small ya, yu or yo shares the beat before
  it, and a small tsu or a long vowel mark gets its own.
- Words begin where you separated them, and nowhere else.
- A drop follows each beat that you marked or numbered, and no other. A word's pitch falls there and
  nowhere else, and doesn't rise again.
- A misplaced mark, number, + or small kana, a second drop in a word, a circled number next to
  another number, a number of several digits that begins with 0, a plain number with kana right
  after it, or a character that isn't part of the notation is always refused. A phrase that has kana
  and none of those is accepted, unless it's refused for a sound, as かゃ is. Which sounds are
  accepted, and which reason a mistake gets, are only tested.

**Practicing.**
- No chunk begins inside a word, and every beat is in exactly one chunk. Every pass begins where a
  chunk does.
- Left to itself, practice starts with the last chunk and grows by one chunk every two passes. By
  hand, it also grows or shrinks one chunk at a time.
- A stumble loops the chunk under the marker three times, with beats at least half as long again.
  The chunk then rejoins the neighbors that have been added. If you move the loop, it's the chunk
  that you move it to that loops and rejoins.
- From a stumble until a rejoining pass has been played to its end, no chunk is added or removed,
  whatever you do short of leaving the phrase. If another stumble cuts that pass short, the next
  rejoining pass takes in all of it.
- The marker moves one beat at a time, and all the beats of a pass are given the same length.
  Anything that changes the pass or its speed counts it in again.

**The book.**
- Adding, editing or deleting a line leaves the book's other lines as they were. Saving a draft can
  replace only a line that reads like the one that it was opened on.
- Nothing but a save writes to a file, and a save is one update of the whole book.

## What's only tested
- Cutting a line at its `=`, telling phrases from comments, and listing a refused line with its
  reason.
- The Latin letters, including when は is `wa`, and what a small tsu holds.
- The drawing. Generated phrases are drawn at many widths, and their kana, words and drops are read
  back from the screen.
- Which key does what, such as that only `y` deletes, pausing, and the timer that plays the beats.
- Turning the file into lines and back, and what a power cut, a full disk or saves at the same time
  do to it.

It's checked at run time that a phrase has a first beat, and that this begins a word. Indexes and
arithmetic are checked then too, where the compiler can't show that they're safe. Nothing proves
that the program never panics or hangs.
