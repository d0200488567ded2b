# Notes

## Rules that must always hold
1. Reorganizing classes or removing characters never changes the spacing of a pair that survives.
2. A character is in at most one class on each side.
3. A letter is never deleted while an accented character is still built from it.
4. A lookup names the record that really decides the pair's spacing.
5. A new class gets its members' most common values, and is left with no exception that does nothing.
6. A change is saved whole or not at all, and designers who work at the same time don't undo each other's work.
7. A reviewer can't change a font, and a change to one font never touches another.
8. Pages of a font that carry the same revision show one and the same state of it, whatever changes are under way.
9. Each accepted change raises its font's revision by one, and nothing else does.
10. A read never waits for a change's locks, or behind changes that are waiting, in any number of fonts. A preview is a read, and no change waits its turn behind one.
11. Only an admin can list accounts, and the list never gives away a token or its hash.
12. A preview changes nothing, and a plan that's made at the preview's revision does exactly what the preview showed.
13. A plan is one change: it's saved whole or not at all, and every pair that survives it keeps its spacing.
14. A change that names a revision is only ever made to the font at that revision, whoever else is working.
15. Once a removal is accepted, no member of a class that it named is left in the font.
16. A removal deletes only the glyphs that it named, by their own names or by their class.
17. A request takes about as long whatever the database held before, and whenever it was last vacuumed or analyzed.
18. One account's unfinished uploads, however many, never hold up another account's change.
19. A lookup that names a revision is only ever answered from the font at that revision.

## Other rules
- The record that decides a pair is the first of: letter with letter, left letter with right class, left class with right letter, class with class. With no record, the spacing is 0.
- "Most common" counts pairs of letters, with an unkerned pair counting as 0. In a tie, a class keeps the value it has. Otherwise the value nearest 0 wins, and then the negative one.
- An "unused" character is one that no surviving character is built from. The designer names the characters to remove, or their classes, and being kerned or in a class doesn't protect one.
- There's one foundry, so every account sees every font. Reviewers only read, designers also change fonts, and admins also manage accounts.
- Accounts can't be demoted or deleted. To shut one out, an admin finds its id in the list of accounts and replaces its token.
- ADMIN_TOKEN works until that setting changes.
- Classes don't have thousands of glyphs, so a reorganization may hold a core while it works. README.md gives that limit.
- A class always has a member. One that loses its last is deleted, with its records.
- Any class that gains or loses a member counts as new, so its values and its members' exceptions on that side are chosen afresh. That includes an exception that a designer wrote. No other record is touched.
- A reorganization stores no class value of 0, but it writes an exception of 0 where one has to cancel a class's value.
- It prefers one exception between a glyph and a class to several between glyphs, but doesn't promise the fewest records possible.
- A reorganization that would pass the limit on records is refused whole. In a plan, only the result counts.
- A removal can add records, since a class that loses a member has its values chosen afresh. So it too can be refused with `too_many_records`.
- A plan's steps are tried in order, each by its own route's rules. A class that loses its last member is gone at once, so a later step can use its name.
- A step that's malformed is 400, with its number in `step`, before the revision is checked or any step is tried. A merge that names too few classes is refused in its turn.
- A plan's records are worked out once, from the font before it to the classes after its last step. A class is known by its side and name, so one that ends with the members it began with is unchanged, and in a tie one keeps the value that it had before the plan.
- Records that a designer sends are saved as they are, even redundant ones. A batch can't name a pair twice.
- Splitting off all of a class's glyphs renames it. A renamed class is a new one, so its values are chosen afresh, and a designer's exception may become the class's value.
- Moving a glyph to the class that it's in changes nothing.
- A letter and the accented characters built from it can be removed in one request, whichever of them are named by a class. If a character that would stay is built from a named class's member, the whole removal is refused with `glyph_in_use`.
- A removal looks up its left classes, then its right classes and then its glyphs, all before it deletes any. A refusal gives the first name that's unknown.
- A glyph can't be built from itself, even through others. Its components are a set, with no order or repeats.
- A glyph's or a class's name is 1 to 63 of A-Z, a-z, 0-9, `.`, `_` and `-`, and not dots alone. Case matters. A left class, a right class and a glyph may share a name.
- Fonts' names are unique, and have 1 to 100 characters. They're compared exactly, so two may look alike.
- `?revision=` takes digits alone, so an empty value or a sign is 400. A number of any length is a revision, and gets 409 if it isn't the font's.
- A change or a preview refuses any query parameter but `revision` with 400. It checks the revision before it looks up any glyph or class, and a repeat under the same Idempotency-Key gets its first reply whatever the revision is by then.
- Once a token is replaced, its requests that are still waiting get 401. A change that already has its font's lock is finished, and a read or a preview that's already being worked out may still be answered.
- A change takes its place in its queue once its whole body has arrived, so one that's sent later can be made first.
