# Reviews

## 2027-01-09, of f01f442
Two bugs, both of which hold up work. I found no wrong spacing, lost data or panic.

### What I tried
All of it ran on the built program and Postgres 15, with two copies of the server for the first three.
- About 8,000 random steps and plans, each with its preview, against a model that I wrote from the spec and NOTES.md. It compared every pair's spacing, the members, the most common values and ties, idle exceptions, untouched records, refusals, replies and lookups.
- 200 races between removing a class and either moving a glyph into it or building a glyph from its member.
- Strangers, reviewers, repeats under one key, and a kill during a plan followed by a retry.
- Malformed bodies and queries, the ends of the range of values, and names such as `.notdef`, `..a` and `null`.
- Fonts of 10,000 glyphs and 200,000 records, a class of 10,000 on each side, a plan of 40 MB, 24 large previews at once, and 600 stalled uploads from a reviewer.

### Bugs
**1. Someone whose token has been replaced can keep everyone else from changing a font.**
- Input: with a designer's token, open three connections, and send on each the headers of `POST /fonts/1/records` with `Content-Length: 100000`. Then send a space on each every 20 s. As an admin, replace that designer's token, and send `POST /fonts/1/records` with `{"records": []}`.
- Right answer: 200, soon after the token is replaced. NOTES.md says that replacing a token shuts an account out, and that its requests that are still waiting get 401. It allows three slow uploads to make others wait, but these belong to an account that's been shut out.
- What it did: the admin's change waited 30 s and got 503, "the request timed out before it started". So did those sent 2, 4 and 6 minutes later. The uploads were never cut off, and the font could be changed as soon as I closed them. Reads still worked, and so did a change through the other copy of the server.

**2. In a young database, the first large font can take a minute where seconds would do.** These end once Postgres next takes its statistics, which its defaults do within about a minute, so send the requests with no pause.
- Input: on an empty database, add a font of 5,000 glyphs. By ten plans, give each glyph a class of its own on each side. Then send 200,000 random records between classes in one `POST /records`.
  - Right answer: about 5 s, which it takes if `analyze` is run first.
  - What it did: 52 s, in both of two runs. With 10,000 glyphs in 1,000 classes a side, 150,000 records took 18 s, where 4 s would do.
- Input: on an empty database, make README.md's Alder as far as its records, and run `analyze`. Add a font of 10,000 glyphs, each built from the 16 before it, and page through `GET /glyphs`.
  - Right answer: about 0.2 s for all ten pages, which they take without that `analyze`.
  - What it did: 7 s a page, and 58 s in all.
- Input: after the same Alder and `analyze`, add a font of 10,000 glyphs, and by two plans put them in 1,000 classes of 10 on each side.
  - Right answer: about 9 s for each plan, which they take without that `analyze`.
  - What it did: 22 s each. In one such run, with 150,000 records, merging two of those classes then took 43 s, where 0.3 s would do.

### For the owner to decide
- **Should a removal ever add records, or be refused for having too many?** Take a left class L of a, b, c and x, a right class R of p, q and r, and the records @L, @R, -40; a, @R, -10; and @L, p, -10. Removing x turns those three records into four, since L's values are chosen afresh. If the font has 200,000 records, the removal is 409 `too_many_records`, though the records that it has would keep every spacing. In 2,500 random fonts with two classes of about 60, removing one glyph added records in 90, and at worst took 69 to 107. NOTES.md allows this.
- **Should an upload have a time limit?** The three uploads of bug 1 do the same with a token that's still good. NOTES.md says that the other changes wait, but they're refused after 30 s, for as long as the uploads last.
- **Should replacing a token stop its previews at once?** Of 28 large previews that were under way, 12 were still answered with the font's data, up to 22 s after the token was replaced. The rest got 401.
