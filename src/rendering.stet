// Turns a plan into the files of a drawing set, and checks them.
import markup
import ./file_names { FixedFile }
import ./parts
import ./parts_sheet
import ./plan { Plan }
import ./read_back
import ./roof_sheet
import ./sheet { Sheet }
import ./summary
import ./wiring_sheet

pub data Document { name: Text, contents: Text }

fn sheets(planned: Plan) -> List<(Text, Sheet)> {
  roofs = List.filled_by(planned.faces.size, i => {
    (file_names.roof(u64(i + 1)), roof_sheet.draw(planned, i))
  })

  roofs + [
    (FixedFile.wiring.file_name, wiring_sheet.draw(planned)),
    (FixedFile.parts_sheet.file_name, parts_sheet.draw(planned)),
  ]
}

// One file with every sheet in it, to send or to print.
fn all_sheets(title: Str, pictures: [Html]) -> Html {
  """
    <!doctype html>
    <html lang="en">
    <meta charset="utf-8">
    <title>{title}: rooftop solar drawing set</title>
    <style>
      svg \{ display: block; margin: 1em auto; max-width: 100%; height: auto }
      @media print \{ svg \{ margin: 0 auto; max-height: 98vh } svg + svg \{ break-before: page } }
    </style>
    {pictures}</html>

    """
}

pub fn documents(planned: Plan) -> List<Document> {
  claim every document in result { summary.is_marked(document.contents) }
  claim read_back.counts_agree(result)

  all = render(planned)

  // The prover can't follow text through the XML and CSV writers, so what they give is checked.
  if not all.all(document => document.contents.contains(summary.review_mark)) {
    panic("a file lacks the review mark")
  }

  if not read_back.counts_agree(all) { panic("the drawings and the parts list disagree") }

  all
}

fn render(planned: Plan) -> List<Document> {
  drawn = sheets(planned)
  var all = List<Document>(), pictures = List<Html>()
  for index, (name, page) in drawn {
    picture = page.svg(index + 1, drawn.size)
    all.push(Document { name, contents: picture.xml() })
    pictures.push(picture)
  }

  all + [
    Document { name: FixedFile.spreadsheet.file_name, contents: parts.to_csv(planned) },
    Document {
      name: FixedFile.all_sheets.file_name,
      contents: all_sheets(planned.design.title, pictures).into_text(),
    },
  ]
}
