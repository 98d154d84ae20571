// Both sides of each sheet that the printer prints, for both editions.
import messages
import ../../share/editions { Edition, Spread }
import ../../share/sheets { Sheet, impose }
import ../../src/albums { Plan }
import ./album_frame { AlbumFrame }
import ./books { SideBySide, edition_name }
import ./for_printer { PrinterBar, download }
import ./layout { Shell }
import ./page_list { raw_contents }
import ./spread { SpreadDiagram }

view SheetsScreen(id: Text) at "/albums/{id}/sheets" in Shell {
  live plan = await Server.albums.plan(id)

  <AlbumFrame plan={@plan}>
    if @plan.binding is :loose {
      <p class="empty">{say(:no_sheets)}</p>
    } else {
      <PrinterBar plan={@plan} on.download={download(@plan, "sheets", sheet_cells(@plan))}/>
      <SideBySide>
        view contents(edition) { <Gatherings plan={@plan} edition={edition}/> }
      </SideBySide>
    }
  </AlbumFrame>
}

view Gatherings(plan: Plan, edition: Edition) {
  live gatherings = impose(plan.paintings, plan.binding, plan.lone_page, edition)

  for i, sheets in @gatherings key i {
    <div class="gathering">
      <h3><bdi>{say(:gathering_number(i + 1))}</bdi></h3>
      for j, sheet in sheets key j {
        <div class="sides">
          for (name, side) in sides_of(sheet) key name {
            <figure>
              <SpreadDiagram plan={plan} spread={side} edition={edition} is_unfolded={true}/>
              <figcaption class="muted"><bdi>{say(:sheet_side(j + 1, name))}</bdi></figcaption>
            </figure>
          }
        </div>
      }
    </div>
  }
}

fn sides_of(sheet: Sheet) -> List<(Text, Spread)> {
  [(say(:outside), sheet.outside), (say(:inside), sheet.inside)]
}

// The spreadsheet has its headings, and then a row for each side of each sheet.
fn sheet_cells(plan: Plan) -> List<List<Text>> {
  headings: List<Say> = [
    :edition, :gathering, :sheet, :side, :left_page, :left_contents, :right_page, :right_contents,
  ]
  var cells: List<List<Text>> = [headings.map(heading => say(heading))]
  for edition in Edition.all {
    for i, sheets in impose(plan.paintings, plan.binding, plan.lone_page, edition) {
      for j, sheet in sheets {
        for (name, side) in sides_of(sheet) {
          var row: List<Text> = [edition_name(edition), "{i + 1}", "{j + 1}", name]
          for page in [side.left, side.right] {
            row.extend(["{page.number}", raw_contents(plan, page.face, edition)])
          }

          cells.push(row)
        }
      }
    }
  }

  cells
}

table Say                             | text: Literal? {
  no_sheets                           | `This album is loose leaves, so it has no sheets.`
  gathering_number(number: Int)       | `Gathering {number, number}`
  sheet_side(number: Int, side: Text) | `Sheet {number, number} · {side}`
  outside                             | `Outside`
  inside                              | `Inside`
  edition                             | `Edition`
  gathering                           | `Gathering`
  sheet                               | `Sheet`
  side                                | `Side`
  left_page                           | `Left page`
  left_contents                       | `Left contents`
  right_page                          | `Right page`
  right_contents                      | `Right contents`
}

Say is translated
