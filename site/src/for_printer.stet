// Says whether what's on the screen may go to the printer yet, and offers it as a spreadsheet.
import browser
import csv
import icons { Icon }
import messages
import ../../src/albums { Plan }

pub view PrinterBar(plan: Plan, on.download) {
  <div class="row">
    <p class="muted">
      if plan.released_at is none { {say(:draft)} } else { {say(:final)} }
    </p>
    <button class="end" on.click={on.download()}>
      <Icon name={icons.download}/>{say(:download)}
    </button>
  </div>
}

pub fn download(plan: Plan, name: Str, rows: [List<Text>]) {
  var spreadsheet = csv.Writer.for_people(',')
  for row in rows { spreadsheet.write_row(row) }
  stage = if plan.released_at is none { "draft" } else { "released" }

  // Without the mark at its start, Excel would garble the Persian.
  Files.download(File(["\u{feff}{spreadsheet.take_text()}"], "{stage}-{name}.csv"))
}

table Say  | text: Literal? {
  draft    | `This is a draft. Don't send it to the printer until the album is released.`
  final    | `This is the released album, ready for the printer.`
  download | `Download a spreadsheet`
}

Say is translated
