# Notes

## Rules that must always hold

1. Two letters that the committee declared as one sound are never split.
2. A replacement is never converted again. Every rule looks only at the old spelling.
3. An ambiguous word is never guessed. The word list decides it, or it's marked for a speaker.
4. Protected names and passages in other languages come through exactly.
5. Punctuation, numbers, spaces and line endings come through exactly, and no word is lost.
6. Our original stories are never changed.
