// Reads a page's tables back as plain text.
import server/scenarios { Reply }

// Returns the text of part of a table, with a bar after each cell.
fn cell_text(html: Str) -> Text {
  with_bars = html.replace("</td>", "|").replace("</th>", "|")
  with_bars.split('<').map(part => copy (part.cut('>').1 else "")).join("")
}

pub fn text_between(html: Str, before: Str, after: Str) -> Text {
  cell_text((html.cut_text(before).1 else "").cut_text(after).0)
}

pub fn table_rows(page: Reply) -> List<Text> {
  page.body.lines()
    .filter(line => line.starts_with("<tr") and line.ends_with("</td></tr>"))
    .map(line => cell_text(line))
}
