// The list of pages that goes to the printer.
import messages
import extra/data_table
import ../../src/albums
import ./album_frame { AlbumFrame }
import ./for_printer { PrinterBar, download }
import ./layout { Shell }
import ./page_list { columns, page_cells, page_rows }

view PagesScreen(id: Text) at "/albums/{id}/pages" in Shell {
  live plan = await Server.albums.plan(id)
  live rows = page_rows(@plan)
  live table = data_table.table(@rows, row => "{row.number}", columns(), is_paged: false)

  <AlbumFrame plan={@plan}>
    <PrinterBar plan={@plan} on.download={download(@plan, "pages", page_cells(@plan))}/>
    <data_table.Table table={@table} label={say(:pages)} style.max-height="75dvh"/>
  </AlbumFrame>
}

table Say | text: Literal? {
  pages   | `Pages of both editions`
}

Say is translated
