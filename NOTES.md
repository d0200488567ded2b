# Notes

## Rules that must always hold
1. A change, even a plan of many steps, is saved whole or not at all, and undoes no other designer's work. If it reorganizes classes or removes characters, every pair that survives keeps its spacing.
2. A character is in at most one class on each side.
3. A letter is never deleted while an accented character is still built from it.
4. An accepted removal deletes all of the glyphs that it named, by their own names or by their class, and no others.
5. A new class gets its members' most common values, and is left with no exception that does nothing.
6. A lookup names the record that really decides the pair's spacing.
7. A preview changes nothing, and a plan that's made at the preview's revision does exactly what the preview showed.
8. Each accepted change raises its font's revision by one, and nothing else does. Pages that carry the same revision show one and the same state of the font, whatever changes are under way.
9. A request that names a revision is only ever answered from, or made to, the font at that revision, whoever else is working.
10. A reviewer can't change a font, and a change to one font never touches another.
11. Only an admin can list accounts, and the list never gives away a token or its hash.
12. Within README.md's limits on waiting, no read or preview waits for a change's locks or behind waiting changes, in any number of fonts. No change waits its turn behind a preview, or behind another account's unfinished uploads, however many.
13. A request takes about as long whatever the database held before, and whenever it was last vacuumed or analyzed.

## Other rules

### Choosing records
- "Most common" counts pairs of letters, with an unkerned pair counting as 0. In a tie, a class keeps the value it has. Otherwise the value nearest 0 wins, and then the negative one.
- Any class that gains or loses a member counts as new, and so does one that's renamed by splitting off all of its glyphs. Its values and its members' exceptions on that side are chosen afresh, even an exception that a designer wrote. So that may become the class's value, and a removal may add records.
- A reorganization writes an exception of 0 where one has to cancel a class's value. It doesn't promise the fewest records possible.
- Any reorganization that would pass the limit on records, even a removal, is refused whole with `too_many_records`. In a plan, only the result counts.
- A plan knows a class by its side and name. So one that ends with the members it began with is unchanged, and in a tie one keeps the value that it had before the plan.
- Records that a designer sends are saved as they are, even redundant ones. A batch can't name a pair twice.

### Classes and glyphs
- A class that loses its last member is deleted at once, with its records, so a later step of a plan can use its name.
- Moving a glyph to the class that it's in changes nothing.
- An "unused" character is one that no surviving character is built from, even if it's kerned or in a class. So a letter and the characters built from it can go in one removal, whichever of them are named by a class. If one of those would stay, the whole removal is refused with `glyph_in_use`.
- A glyph can't be built from itself, even through others. Its components are a set, with no order or repeats.
- A glyph's or a class's name is 1 to 63 of A-Z, a-z, 0-9, `.`, `_` and `-`, and not dots alone. Case matters. A left class, a right class and a glyph may share a name.
- Fonts' names are unique, and have 1 to 100 characters. They're compared exactly, so two may look alike.

### Refusals
- `?revision=` takes digits alone, so an empty value or a sign is 400. A number of any length is a revision, and gets 409 if it isn't the font's.
- The revision is checked before any glyph or class is looked up. A repeat under the same Idempotency-Key gets its first reply whatever the revision is by then.
- A plan's step that's malformed is 400, with its number in `step`, before the revision is checked or any step is tried. A merge that names too few classes is refused in its turn.
- A move with no `to` is malformed as a plan's step. On its own route, it's only refused once the revision has been checked.
- A refusal gives the first name that's unknown. A removal looks up its left classes, its right classes and then its glyphs, all before it deletes any. A batch of records looks up its left glyphs and left classes, and then its right ones.

### Accounts and turns
- There's one foundry, so every account sees every font.
- Accounts can't be demoted or deleted. To shut one out, an admin finds its id in the list of accounts and replaces its token.
- Once a token is replaced, its requests that are still waiting get 401. A change that already has its font's lock is finished, and a read or a preview that's already being worked out may still be answered.
- A change takes its place in its queue once its whole body has arrived, so one that's sent later can be made first.
