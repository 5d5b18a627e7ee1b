// A recipe's photo.
import calls
import error
import server/backend { After, Request, Staff, Tx }
import server/backend_uploads { SavedFile }
import server/http
import ./access
import ./state { database, Photo, Recipe, State }

export mutation set(
  _: Staff,
  recipe_id: Text,
  photo: calls.Upload<3_000_000>,
) -> After<NewPhoto, ()> {
  After(NewPhoto { recipe_id, photo })
}

data NewPhoto { recipe_id: Text, photo: calls.Upload<3_000_000> }

NewPhoto is backend_uploads.Change {
  fn save(self, _staff: Staff, edit db: State, edit tx: Tx, file: SavedFile) {
    var saved = access.recipe(db, @recipe_id)
    if not file.is_picture() { fail calls.invalid("That file isn't a picture.") }
    saved.photo = Photo { id: tx.new_id(), file }
    db.recipes.put(@recipe_id, saved)
  }
}

export mutation remove(_: Staff, edit db: State, recipe_id: Text, photo_id: Text) {
  saved = access.recipe(db, recipe_id)
  photo = saved.photo else return
  if photo.id != photo_id { fail calls.invalid("Someone has just replaced that photo.") }
  db.recipes.put(recipe_id, Recipe { ..saved, photo: none })
}

pub fn send(_: http.Anyone, edit out: http.Stream, request: Request, id: Str) {
  photo = database.read(request, db => access.photo(db, id)) else fail error.not_found()
  backend_uploads.send_unchecked(request, database.upload_folder(), photo.file, edit out)
}
