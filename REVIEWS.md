# Reviews

## 2027-01-09, of f01f442
Two bugs, both of which hold up work. I found no wrong spacing, lost data or panic.

### What I tried
All of it ran on the built program and Postgres 15, with two copies of the server for the first three.
- About 8,000 random steps and plans, each with its preview, against a model that I wrote from the spec and NOTES.md. It compared every pair's spacing, the members, the most common values and ties, idle exceptions, untouched records, refusals, replies and lookups.
- 200 races between removing a class and either moving a glyph into it or building a glyph from its member.
- Strangers, reviewers, repeats under one key, and a kill during a plan followed by a retry.
- Malformed bodies and queries, the ends of the range of values, and names such as `.notdef`, `..a` and `null`.
- Fonts of 10,000 glyphs and 200,000 records, a class of 10,000 on each side, a plan of 40 MB, 24 large previews at once, and 600 stalled uploads from a reviewer.

### Bugs
**1. Someone whose token has been replaced can keep everyone else from changing a font.**
- Input: with a designer's token, open three connections, and send on each the headers of `POST /fonts/1/records` with `Content-Length: 100000`. Then send a space on each every 20 s. As an admin, replace that designer's token, and send `POST /fonts/1/records` with `{"records": []}`.
- Right answer: 200, soon after the token is replaced. NOTES.md says that replacing a token shuts an account out, and that its requests that are still waiting get 401. It allows three slow uploads to make others wait, but these belong to an account that's been shut out.
- What it did: the admin's change waited 30 s and got 503, "the request timed out before it started". So did those sent 2, 4 and 6 minutes later. The uploads were never cut off, and the font could be changed as soon as I closed them. Reads still worked, and so did a change through the other copy of the server.

**2. In a young database, the first large font can take a minute where seconds would do.** These end once Postgres next takes its statistics, which its defaults do within about a minute, so send the requests with no pause.
- Input: on an empty database, add a font of 5,000 glyphs. By ten plans, give each glyph a class of its own on each side. Then send 200,000 random records between classes in one `POST /records`.
  - Right answer: about 5 s, which it takes if `analyze` is run first.
  - What it did: 52 s, in both of two runs. With 10,000 glyphs in 1,000 classes a side, 150,000 records took 18 s, where 4 s would do.
- Input: on an empty database, make README.md's Alder as far as its records, and run `analyze`. Add a font of 10,000 glyphs, each built from the 16 before it, and page through `GET /glyphs`.
  - Right answer: about 0.2 s for all ten pages, which they take without that `analyze`.
  - What it did: 7 s a page, and 58 s in all.
- Input: after the same Alder and `analyze`, add a font of 10,000 glyphs, and by two plans put them in 1,000 classes of 10 on each side.
  - Right answer: about 9 s for each plan, which they take without that `analyze`.
  - What it did: 22 s each. In one such run, with 150,000 records, merging two of those classes then took 43 s, where 0.3 s would do.

### For the owner to decide
- **Should a removal ever add records, or be refused for having too many?** Take a left class L of a, b, c and x, a right class R of p, q and r, and the records @L, @R, -40; a, @R, -10; and @L, p, -10. Removing x turns those three records into four, since L's values are chosen afresh. If the font has 200,000 records, the removal is 409 `too_many_records`, though the records that it has would keep every spacing. In 2,500 random fonts with two classes of about 60, removing one glyph added records in 90, and at worst took 69 to 107. NOTES.md allows this.
- **Should an upload have a time limit?** The three uploads of bug 1 do the same with a token that's still good. NOTES.md says that the other changes wait, but they're refused after 30 s, for as long as the uploads last.
- **Should replacing a token stop its previews at once?** Of 28 large previews that were under way, 12 were still answered with the font's data, up to 22 s after the token was replaced. The rest got 401.

## 2027-01-09, of 51877fd
Two more bugs, both of which hold up work. I found no wrong spacing, lost data or panic. The code is as it was for the review above, so its two bugs are still open.

### What I tried
I looked where that review didn't, on the built program and Postgres 15.
- Databases that have been in use: one to six fonts of 400 to 800 glyphs, with their classes deleted and made again, and with vacuums and small edits in between.
- Several busy fonts at once, and 300 previews at once, with lookups and changes to another font meanwhile.
- 900 plans on two servers while their database connections were cut at random, each retried under its key. Each was made once, and every pair kept its spacing.
- An upgrade from the build at 8b02284, killed 3 s after it began and then started on two servers at once, with a repeat of a change from before it.
- One key on another font, route, body or account, and 30 times at once. A `next` on another list or server. NULs and half surrogates in names, repeated JSON keys, and fields that look like a step's path.
- The longest names in 20,000 classes, a reply of 3.6 MB and its repeat, and one class of 10,000 on each side with 200,000 scattered records.

### Bugs
**1. Deleting the classes of an ordinary font can lock it for three minutes, and then fail.** Unlike bug 2 above, this happens after Postgres has taken its statistics, and waiting beforehand doesn't help. It needs no SQL by hand.
- Input, on an empty database, one request at a time:
  1. Add a font with the glyphs g0 to g399. Send the 80,000 records gI, gJ, -40 for which I + J is even.
  2. By one plan, create the classes c0 to c9 on each side, with gI in the class of I's last digit. That leaves 50 records.
  3. Wait 130 s, in which Postgres vacuums and analyzes the records by itself.
  4. Move g0 on the left to c2 and back to c0, five times over.
  5. Send a plan that deletes all 20 classes, as a designer would to get plain pairs again.
- Right answer: 200 with 80,000 records written, in about 1.5 s, which it takes if step 4 is left out. Its preview gives that answer in 0.03 s.
- What it did: 503, "it can't be done now", after 180 s, with nothing saved. Another change to the font waited 175 s behind it. A retry then worked.
- With 40 moves in step 4, it failed three times running, which was nine minutes, and I stopped there. With another 130 s of waiting after those moves, it failed twice and then worked.
- It also happened in a font of 500 glyphs, 25 classes a side and about 290 records, whose classes had been deleted and made again. It didn't in databases that had about 1,100 or 8,600 records left in all.

**2. When five fonts have changes waiting, lookups in every other font wait too.**
- Input: add README.md's Alder, and five fonts of 440 glyphs. To each of the five, send three `POST /records` at once, each with all 193,600 pairs. Meanwhile, keep asking for Alder's `GET /spacing?left=V&right=o`.
- Right answer: each lookup at once. NOTES.md's rule 10 says that a read never waits for a change's locks. The slowest took 0.02 s with one such import for each of the five fonts, and 0.14 s with three for each of four.
- What it did: the slowest took 7 s, 17 s and 15 s in three runs. In the two where I looked, nine changes were waiting for their fonts' locks. In the other, I also changed Alder, and that waited as long. `/healthz` said 200 throughout.
- The size of the changes isn't what matters. I held five fonts' rows for 20 s from psql, and sent three empty batches to each. The lookup then took 19 s, against 0.01 s with four fonts.

### For the owner to decide
- **Should renaming a class leave its records alone?** Take a left class V of V and W, and the records @V, o, -40 and W, o, -10. Splitting both glyphs into Vee, which NOTES.md calls renaming, leaves @Vee, o, -10 and V, o, -40. The spacing is the same, but the designer's exception has become the class's value. NOTES.md allows this, since a class is known by its name.
- **Should a lookup take `?revision=`, or refuse it?** With Alder at revision 4, `GET /spacing?left=V&right=o&revision=0` is 200, and its reply has no revision. Every list, preview and change gives 409 there, so a reviewer could think that they'd checked the revision that they named.
