// The list of pages that goes to the printer.
import browser
import icons { Icon }
import messages
import extra/data_table
import ../../src/albums
import ./album_frame { AlbumFrame }
import ./layout { Shell }
import ./page_list { as_spreadsheet, columns, page_rows }

view PagesScreen(id: Text) at "/albums/{id}/pages" in Shell {
  live plan = await Server.albums.plan(id)
  live rows = page_rows(@plan)
  live is_draft = @plan.released_at is none
  live table = data_table.table(@rows, row => "{row.number}", columns(), is_paged: false)

  fn download() {
    name = if @is_draft { "draft-pages.csv" } else { "released-pages.csv" }
    Files.download(File([as_spreadsheet(@rows)], name))
  }

  <AlbumFrame plan={@plan}>
    <div class="row">
      <p class="muted">
        if @is_draft { {say(:draft)} } else { {say(:final)} }
      </p>
      <button class="end" on.click={download()}>
        <Icon name={icons.download}/>{say(:download)}
      </button>
    </div>
    <data_table.Table table={@table} label={say(:pages)} style.max-height="75dvh"/>
  </AlbumFrame>
}

table Say  | text: Literal? {
  pages    | `Pages of both editions`
  draft    | `This is a draft. Don't send it to the printer until the album is released.`
  final    | `This is the released album, ready for the printer.`
  download | `Download a spreadsheet`
}

Say is translated
