// The people and the album that most scenes begin with, and the calls that change an album.
import calls { Edit, ExportCall, Seen }
import test_tabs { BrowserTab }
import server/scenarios { TestClient }
import ../share/bilingual { Bilingual }
import ../share/binding { Binding }
import ../share/details { Details }
import ../share/painting { Painting, Span, ids_of }
import ../share/placement { AnswerId, Standing, answer_ids }
import ./albums { Contents, Plan }
import ./answers
import ./paintings
import ./pictures
import ./users { invited, renaming, signed_in }

pub data Atelier {
  master: TestClient,
  reza: TestClient,
  reza_id: Text,
  sadiq: TestClient,
  sadiq_id: Text,
  album_id: Text,
}

pub fn with_empty_album() -> Atelier {
  ((reza, reza_id), (sadiq, sadiq_id)) = (invited("Reza"), invited("Sadiq"))
  master = signed_in("master")
  album_id = master.send(Server.albums.begin(Bilingual { english: "Garden", persian: "گلشن" }))
  Atelier { master, reza, reza_id, sadiq, sadiq_id, album_id }
}

// Reza, who is رضا in Persian, painted all of these, and each takes one page.
pub fn with_paintings(titles: [Str]) -> Atelier {
  atelier = with_empty_album()
  _ = atelier.reza.send(renaming(atelier.reza, "Reza", "رضا"))
  for title in titles { atelier.add(title, atelier.reza_id, :one_page) }
  atelier
}

// The openings are Rose and Lion, then a blank and Youth, then Hunt across both pages, and then a
// blank and Owl. Sadiq painted Lion and Hunt, and Reza the rest.
pub fn with_five_paintings() -> Atelier {
  atelier = with_empty_album()
  atelier.add("Rose", atelier.reza_id, :one_page)
  atelier.add("Lion", atelier.sadiq_id, :one_page)
  atelier.add("Youth", atelier.reza_id, :one_page)
  atelier.add("Hunt", atelier.sadiq_id, :two_pages)
  atelier.add("Owl", atelier.reza_id, :one_page)
  atelier
}

// This is sewn in one gathering of two sheets. The openings are Youth and Dervish, then Hunt across
// the middle, and then a blank and Lion. Sadiq painted Hunt and Lion, and Reza the rest.
pub fn with_sewn_album() -> Atelier {
  atelier = with_empty_album()
  atelier.add("Youth", atelier.reza_id, :one_page)
  atelier.add("Dervish", atelier.reza_id, :one_page)
  atelier.add("Hunt", atelier.sadiq_id, :two_pages)
  atelier.add("Lion", atelier.sadiq_id, :one_page)
  atelier.rebind(:up_to_2)
  atelier
}

pub fn Atelier.plan(self) -> Plan { @master.send(Server.albums.plan(@album_id)) }

pub fn Atelier.titles(self) -> List<Text> { @plan().paintings.map(it => it.work.title.english) }

pub fn Atelier.painting(self, title: Str) -> Painting {
  @plan().paintings.first_where(it => it.work.title.english == title) else panic("not listed")
}

pub fn Atelier.ids(self) -> List<Text> { ids_of(@plan().paintings) }

// The calls below pass these as `warned`, as for a master who accepts losing any answer so far.
pub fn Atelier.answer_ids(self) -> List<AnswerId> { answer_ids(@plan().standings) }

pub fn Atelier.adding(self, title: Str, painter_id: Str, span: Span) -> ExportCall<Text> {
  details = Details { title: Bilingual { english: title }, painter_id, span }
  Server.paintings.add(@album_id, @answer_ids(), details)
}

pub fn Atelier.add(self, title: Str, painter_id: Str, span: Span) {
  _ = @master.send(@adding(title, painter_id, span))
}

pub fn Atelier.updating(self, title: Str, change: fn(edit Details)) -> ExportCall<Details> {
  Painting { work, span } = @painting(title)
  was = Details { title: work.title, painter_id: work.painter_id, span }
  var now = copy was
  change(edit now)
  Server.paintings.update(@album_id, work.id, @answer_ids(), Edit.of(was, now))
}

pub fn Atelier.removing(self, title: Str) -> ExportCall<()> {
  Server.paintings.remove(@album_id, Seen.of(@painting(title)), @answer_ids())
}

// `titles` has a space between each two.
pub fn Atelier.reordering(self, titles: Str) -> ExportCall<()> {
  order = titles.words().list().map(title => @painting(title).work.id)
  Server.paintings.reorder(@album_id, Seen.of(@ids()), order, @answer_ids())
}

pub fn Atelier.reorder(self, titles: Str) { @master.send(@reordering(titles)) }

pub fn Atelier.rebinding(self, binding: Binding) -> ExportCall<()> {
  Server.albums.set_binding(@album_id, Seen.of(@plan().binding), binding)
}

pub fn Atelier.rebind(self, binding: Binding) { @master.send(@rebinding(binding)) }

pub const red_and_blue: [u8] = embed "fixtures/red_and_blue.png"

pub fn upload_of(bytes: [u8]) -> calls.Upload<5_000_000> {
  calls.Upload { client_file_name: "a.png", client_content_type: "image/png", bytes }
}

pub fn Atelier.setting_picture(self, title: Str, bytes: [u8]) -> ExportCall<()> {
  work = @painting(title).work
  Server.pictures.set(@album_id, work.id, work.picture_id, @answer_ids(), upload_of(bytes))
}

pub fn Atelier.clearing_picture(self, title: Str) -> ExportCall<()> {
  Server.pictures.clear(@album_id, Seen.of(@painting(title)), @answer_ids())
}

// Returns the picture's address.
pub fn Atelier.give_picture(self, title: Str) -> Text {
  @master.send(@setting_picture(title, red_and_blue))
  "/pictures/{@album_id}/{@painting(title).work.picture_id else ""}"
}

// Opens one of the album's screens, such as "/paintings", or its first.
pub fn Atelier.open(self, person: TestClient, screen: Str = "") -> BrowserTab {
  person.open_tab("/albums/{@album_id}{screen}")
}

pub fn Atelier.standing(self, title: Str) -> Standing {
  @plan().standings.first_where(it => it.placement.work.title.english == title)
    else panic("not listed")
}

pub fn Atelier.approving(self, title: Str) -> ExportCall<()> {
  Server.answers.approve(@album_id, Seen.of(@standing(title)))
}

pub fn Atelier.requesting(self, title: Str, text: Str) -> ExportCall<()> {
  Server.answers.request_change(@album_id, Seen.of(@standing(title)), text)
}

pub fn Atelier.taking_back(self, title: Str) -> ExportCall<()> {
  Server.answers.take_back(@album_id, Seen.of(@standing(title)))
}

pub type Reply = approval | request | retraction

pub fn Atelier.replying(self, title: Str, reply: Reply) -> ExportCall<()> {
  match reply {
    :approval => @approving(title)
    :request => @requesting(title, "Move it.")
    :retraction => @taking_back(title)
  }
}

// Has each painter approve whatever of theirs isn't approved yet.
pub fn Atelier.approve_all(self) {
  for standing in @plan().standings {
    if standing.status is :approved { continue }
    painter = if standing.placement.work.painter_id == @reza_id { @reza } else { @sadiq }
    painter.send(Server.answers.approve(@album_id, Seen.of(standing)))
  }
}

// The titles of the approved paintings, in order, with a space between each two.
pub fn Atelier.approved(self) -> Text {
  standings = @plan().standings.filter(it => it.status is :approved)
  standings.map(it => it.placement.work.title.english).join(" ")
}

pub fn Atelier.contents(self) -> Seen<Contents> {
  Plan { id, title, paintings, painters, binding, lone_page, .. } = @plan()
  Seen.of(Contents { id, title, paintings, painters, binding, lone_page })
}

pub fn Atelier.releasing(self) -> ExportCall<()> { Server.albums.release(@contents()) }
