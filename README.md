# Japanese Rhythm Prompter

A reading guide for the terminal. It divides a Japanese phrase into equal beats, and moves a marker
along its high and low pitch for you to speak along.

    high ··○──╮··············╭ ● ─╮··············
              │              │    │
    low  ·····╰─○────○····○──╯····╰─○────○────○··
          きょ  う   は   い   た   い   で   す
          kyo   u    wa   i    ta   i    de   su
          └────────────┘ └──────────────────────┘

## Running it
You need a terminal that can show kana. Build the program, and give it a file for your phrases:

    stet build -o tmp/prompter
    cp examples/ward.txt tmp/phrases.txt
    tmp/prompter tmp/phrases.txt

A file that doesn't exist is made when you add your first phrase. In the list, Enter practices a
phrase, `a` adds one, `e` edits, `d` deletes and `q` quits. You can also edit the file yourself. It
has one phrase on each line, and lines that begin with `#` are comments.

## Writing a phrase
| Write | To |
|-|-|
| `おなかが いたい` | Separate words with spaces. A word with no mark is flat. |
| `いた\い` or `いたꜜい` | Mark the drop, after the last high beat. |
| `いたい2`, `いたい[2]` or `いたい②` | Or give the dictionary's number. |
| `ねつ\+は` | Join a particle to its word, so that は is read as wa, and へ as e. |
| `は\い = Yes` | Add the meaning. |

### When は is wa
A *piece* is a whole word that has no +, or what the + signs divide a word into. When a piece is
exactly one of these, its last beat is `wa`:

こんにちは, こんばんは, それでは, じつは, または, では, には, とは, のは, からは, までは, よりは

Drop marks and numbers don't count when a piece is compared, and katakana is read like hiragana. So
`コンニチハ`, `それで\は` and `ここ+には` all end in `wa`.

Any other particle は or へ needs a + of its own, since the prompter doesn't guess. `ねつ2+は` is
`ne tsu wa`, but `ねつ2は` is `ne tsu ha`, and `ここには` is `ko ko ni ha`.

## Practicing
Each pass is counted in. You say the last chunk twice, then the last two chunks twice, and so on up
to the whole phrase. If you mark a stumble, that chunk loops three times at 60% speed, and is said
once with its neighbors at 80%. Then the building goes on.

| Key | What it does |
|-|-|
| Space | Marks a stumble on the chunk under the marker, or during a count-in, the one just said |
| Left, Right | Adds or removes a chunk. During a loop, moves the loop to the next chunk that way. While a chunk rejoins, does nothing |
| Up, Down | Changes the tempo |
| Enter | Pauses or goes on. After the last pass, moves to the next phrase |
| Esc | Goes back to the list |

## What's proved
- When a run of kana is divided into beats, a small ya, yu or yo shares the beat before it, a small
  tsu or a long vowel mark gets its own, and no kana is lost or moved.
- Given a word's drop, its pitch falls there and nowhere else, and doesn't rise again.
- Given where the words begin, no chunk begins inside one, and every beat is in exactly one chunk.
  Every pass begins where a chunk does.
- Left to itself, practice starts with the last chunk and grows by one chunk every two passes.
- A stumble loops the chunk under the marker three times, with beats at least half as long again.
  The chunk then rejoins the neighbors that have been added, before any other is added.
- The marker moves one beat at a time, and all the beats of a pass are given the same length.
- Adding, editing or deleting a line leaves the book's other lines as they were.

These are only tested: finding the words and drops in what you type, the Latin letters (including
when は is `wa`), the screen and its keys, the timer that plays the beats, and reading and writing
the file, which includes a power cut, a full disk and saves at the same time.
