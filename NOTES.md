# Notes

## Open questions
- **How are drops marked?** The brief doesn't say, and dictionaries differ. The prompter takes a
  mark after the last high beat, or the dictionary's number.
- **What is a word?** The prompter has no dictionary, so a word is what the learner puts between
  spaces, together with the particles that she joins to it.
- **Which pitch?** Tokyo pitch, as dictionaries draw it, one word at a time. The rise of a question
  and the gradual fall of a long sentence aren't drawn.

## Rules that must always hold
1. **The beats are right.** A small ya, yu or yo shares the beat before it. A small tsu or a long
   vowel mark gets its own. No kana is lost or moved.
2. **The pitch falls where I marked it,** and nowhere else in that word.
3. **I'm never asked to start in the middle of a word,** and the chunks leave nothing out.
4. **A phrase grows from its end,** one chunk at a time.
5. **When I stumble, that chunk loops slowly,** and then rejoins its neighbors before anything new
   is added.
6. **Slowing down keeps the rhythm.** Every beat of a pass is as long as every other, at any speed.
7. **I never lose a phrase** that I didn't delete.
