# Notes

## Open questions
SPEC.md is a short brief. These are the readings that the program follows until the owner says otherwise.

- **Which record decides a pair?** The brief doesn't say, so it's the order of UFO font sources: letter with letter, then left letter with right class, then left class with right letter, then class with class. With no record, the spacing is 0.
- **What does "most common" count?** Pairs of letters, with an unkerned pair counting as 0. In a tie, a class keeps the value it has. Otherwise the value nearest 0 wins, and then the negative one.
- **What is an "unused" character?** One that no surviving character is built from. The designer names the characters to remove, and being kerned or in a class doesn't protect one.
- **Who may do what?** The service is for one foundry, so every account sees every font. Reviewers only read, designers also change fonts, and admins also manage accounts.

## Rules that must always hold
1. Reorganizing classes or removing characters never changes the spacing of a pair that survives.
2. A character is in at most one class on each side.
3. A letter is never deleted while an accented character is still built from it.
4. A lookup names the record that really decides the pair's spacing.
5. A new class gets its members' most common values, and is left with no exception that does nothing.
6. A change is saved whole or not at all, and designers who work at the same time don't undo each other's work.
7. A reviewer can't change a font, and a change to one font never touches another.
