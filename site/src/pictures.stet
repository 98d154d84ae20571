// Choosing a painting's picture, and looking at it closely.
import browser
import calls
import icons { Icon }
import messages
import uploads
import extra/zoomable { Zoomable }
import widgets/dialog { Dialog }
import ../../share/painting { Painting, Work }
import ../../share/placement { AnswerId }
import ../../src/albums { Plan }
import ../../src/pictures
import ./language { drawable, raw }
import ./warnings { warn_of_losses }

// In pixels. That's plenty for planning, and a scan for the press would make every screen slow.
const longest_side = 2000

pub view PictureButton(plan: Plan, work: Work, children: view(), ...button) {
  var chosen: File? = none

  // A question that's asked from the file field's own handler is withdrawn at once, as if the
  // screen had moved on to another record. So this asks it.
  task ask_and_attach {
    run while @chosen is not none

    seen = copy work  // The picture may change while the question is open.
    accepted = await warn_of_losses(plan, with_picture(plan.paintings, work.id, "new"))
    if accepted is some(warned) and @chosen is some(file) { attach(plan.id, seen, warned, file) }
    @chosen = none
  }

  <uploads.FileButton accept="image/*" multiple={false} on.files={@chosen = value.first()} ...>
    children()
  </uploads.FileButton>
}

pub view PictureControls(plan: Plan, painting: Painting) {
  live work = painting.work
  live decision = calls.deciding_on(painting)
  var is_zooming = false

  fn clear() {
    warned = await warn_of_losses(plan, with_picture(plan.paintings, @work.id, none)) else return
    await Server.pictures.clear(plan.id, @decision.seen, warned)
  }

  <div class="row picture-controls">
    if @work.picture_id is some(id) {
      <button class="ghost" on.click={@is_zooming = true}>
        <Icon name={icons.zoom_in}/>{say(:look)}
      </button>
      if @is_zooming {
        <Dialog class="close-up" aria-label={raw(@work.title)} on.close={@is_zooming = false}>
          <Zoomable label={raw(@work.title)} fills={true} wheel_zooms={true}>
            <img src="/pictures/{plan.id}/{id}" alt={drawable(@work.title)}/>
          </Zoomable>
          <button on.click={@is_zooming = false}>{say(:close)}</button>
        </Dialog>
      }
    }
    if plan.may_plan {
      <PictureButton plan={plan} work={@work} class="ghost">
        <Icon name={icons.image_plus}/>
        if @work.picture_id is none { {say(:add)} } else { {say(:replace)} }
      </PictureButton>
      if @work.picture_id is not none {
        <button class="ghost" on.click={await clear()}>{say(:clear)}</button>
      }
    }
  </div>
}

action attach(album_id: Text, work: Work, warned: List<AnswerId>, file: File) {
  overlap if running

  _ = await uploads.send(file, () => {
    smaller = await shrink(file) catch _ { fail calls.invalid(say(:unreadable)) }
    await Server.pictures.set(album_id, work.id, work.picture_id, warned, smaller)
  })
}

// Drawing it afresh also drops whatever the camera recorded, such as where it was taken.
fn shrink(file: File) -> File {
  bitmap = await window.create_image_bitmap(file)
  longest = max(longest_side, max(bitmap.width, bitmap.height))
  width = max(1, bitmap.width * longest_side / longest)
  height = max(1, bitmap.height * longest_side / longest)
  canvas = OffscreenCanvas(width, height)
  pen = canvas.get_context("2d") else panic("a new canvas has a 2D context")

  // A JPEG has no transparent parts, and would show them as black.
  pen.fill_style = "white"
  pen.fill_rect(0, 0, width, height)
  pen.draw_image(bitmap, 0, 0, width, height)
  File([await canvas.convert_to_blob(quality: 0.85, type: "image/jpeg")], "picture.jpg")
}

fn with_picture(paintings: [Painting], id: Str, picture_id: Text?) -> List<Painting> {
  paintings.map(it => if it.work.id == id {
    Painting { ..it, work: Work { ..it.work, picture_id } }
  } else {
    it
  })
}

table Say    | text: Literal? {
  look       | `Look closely`
  close      | `Close`
  add        | `Add a picture`
  replace    | `Replace the picture`
  clear      | `Remove the picture`
  unreadable | `That file can't be read as a picture. Choose a JPEG, PNG or WebP.`
}

Say is translated
