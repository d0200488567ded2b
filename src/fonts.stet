// The foundry's fonts. Each has its own glyphs, classes and kerning.
import error
import json { Json }
import sql { Row }
import server/db { Page, Tx }
import server/http { Created }
import server/owned
import server/row_ids { Id }
import server/verbs { Verbs }
import ./access { Designer, Fonts, Reader }

pub fn add_routes(edit router: http.Router<access.Bearer>) {
  router.read("GET /fonts", list_fonts)
  router.change("POST /fonts", add_font)
}

type FontName = Text where 1 <= it.char_count() <= 100

data NewFont is Json { name: FontName }
data Font is Json, Row { id: Id<Fonts>, name: Text }

fn list_fonts(caller: Reader, paging: owned.Wanted<1000>) -> Page<Font> {
  db.page<Font>(access.fonts(caller), "id", paging.page())
}

fn add_font(designer: Designer, edit tx: Tx, new: NewFont) -> Created<Font> {
  added = tx.execute_one<Font>("""
    insert into {access.writable_fonts(designer)} (name) values ({new.name})
    on conflict (name) do nothing returning *
    """)
  Created(added else fail error.conflict("A font already has that name.", code: "name_taken"))
}
