# Notes

## Open questions
- SPEC.md doesn't name a board app or a file format. So the saver owns the board's folder, and both the screen and the helper make their edits through it. It draws no pictures and plays no sound.
- SPEC.md doesn't say what happens to later edits that depend on a mistake. They're always kept, even if part of the mistake then has to stay, and the preview says which part and why.
- SPEC.md doesn't say how long history is retained. Nothing is forgotten until someone runs `tidy`, which keeps 90 days unless it's told otherwise.

## Rules that always hold
1. An undo never moves a button that the mistake didn't move.
2. An undo never loses work that was done since.
3. I can get to every page from the home page, and no button hides another.
4. No recording is deleted while the board, or an undo that's offered, refers to it.
5. An undo does exactly what its preview showed, all of it or none.
6. An edit that was reported as saved is still there after a crash or a power cut.
