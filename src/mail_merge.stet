// Writes the notices as a CSV table for a mail merge.
import ./application { Application }
import ./notices { NoticeList }
import ./report { ids_text }
import ./survey { Owner }
import ./village { Village }

// Calls `visit` with the header, and then with each notice's row. Every row names all of the
// application's lots, so the whole table may be too large to hold.
pub fn each_line(village: Village, application: Application, list: NoticeList, visit: fn(Str)) {
  fence_on = ids_text(village, application.lots.keys())
  fenced_lots = application.lots_by_owner(village)

  visit("owner,address,lots,fence_on,also_owns")
  for owner, neighbors in list.by_owner {
    Owner { name, address } = village.owners[owner]
    lots = ids_text(village, neighbors.map(listed => listed.lot))
    also_owns = fenced_lots.get(owner).map(own => ids_text(village, own)) else ""
    visit(row([name, address, lots, fence_on, also_owns]))
  }
}

fn row(fields: [Text]) -> Text { fields.map(field => quote_if_needed(field)).join(",") }

// Only a comma or a quote calls for quotes. csv.Writer would also put them around a field that
// begins with U+FEFF, as a name in an older map can.
fn quote_if_needed(field: Str) -> Text {
  if field.has(',') or field.has('"') { `"` + field.replace(`"`, `""`) + `"` } else { field }
}
