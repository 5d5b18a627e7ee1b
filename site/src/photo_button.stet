// Lets an editor give a recipe a photo.
import browser
import calls
import icons { Icon }
import uploads
import ../../src/photos

const longest_side = 1200

pub view PhotoButton(recipe_id: Text, has_photo: Bool) {
  action upload(file: File) {
    queue if running

    _ = await uploads.send(file, () => {
      small = await shrunk(file) catch _ { fail calls.invalid("That file isn't a picture.") }
      await Server.photos.set(recipe_id, small)
    })
  }

  <uploads.FileButton
    accept="image/*"
    multiple={false}
    on.files={for file in value { upload(file) }}
  >
    <Icon name={icons.camera}/>
    if has_photo { "Change photo" } else { "Add a photo" }
  </uploads.FileButton>
  <uploads.UploadList/>
}

// Drawing the picture afresh also drops the camera's record of where it was taken.
fn shrunk(file: File) -> File {
  picture = await browser.window.create_image_bitmap(file)
  longest = max(longest_side, max(picture.width, picture.height))
  width = max(1, picture.width * longest_side / longest)
  height = max(1, picture.height * longest_side / longest)
  canvas = browser.OffscreenCanvas(width, height)
  pen = canvas.get_context("2d") else panic("a new canvas has no other context")

  // A JPEG would turn anything that's transparent black.
  pen.fill_style = "white"
  pen.fill_rect(0, 0, width, height)
  pen.draw_image(picture, 0, 0, width, height)
  jpeg = await canvas.convert_to_blob(quality: 0.85, type: "image/jpeg")
  browser.File([jpeg], "photo.jpg", type: "image/jpeg")
}
