// The photo of a test tile that goes with a report.
import calls { Seen, Upload }
import server/backend { After, Request, Tx, User }
import server/backend_uploads { SavedFile }
import server/http
import ./access
import ./picture
import ./state { Photo, State, database }

// This replaces any photo that the user's report has.
export mutation set(
  _: User,
  id: Text,
  number: Size,
  photo: Upload<10_000_000>,
) -> After<NewPhoto, ()> {
  run in background

  bytes =
    picture.without_metadata(photo.bytes) else fail calls.invalid("Choose a JPEG or a PNG picture.")
  After(NewPhoto { id, number, photo: Upload { ..photo, client_file_name: "tile", bytes } })
}

data NewPhoto { id: Text, number: Size, photo: Upload<10_000_000> }

NewPhoto is backend_uploads.Change {
  fn save(self, user: User, edit db: State, edit tx: Tx, file: SavedFile) {
    var report = access.report_to_change(db, user, @id, @number, tx.now)
    report.photo = Photo { id: tx.new_id(), file }
    db.reports.put((@id, @number, user.id), report)
  }
}

export mutation remove(
  user: User,
  edit db: State,
  edit tx: Tx,
  id: Text,
  number: Size,
  photo_id: Seen<Text>,
) {
  var report = access.report_to_change(db, user, id, number, tx.now)
  photo = report.photo else fail calls.not_found("There's no photo on your report.")
  photo_id.check_unchanged(photo.id)
  report.photo = none
  db.reports.put((id, number, user.id), report)
}

pub fn send(caller: http.SignedIn<Text>, edit out: http.Stream, request: Request, id: Str) {
  folder = database.upload_folder()
  backend_uploads.send(
    request,
    caller,
    database.state(),
    folder,
    edit out,
    (db, user) => access.photo(db, user, id).file,
  )
}
