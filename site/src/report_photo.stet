// The photo that goes with a report, and the buttons with which its tester changes it.
import calls
import icons { Icon }
import uploads
import ../../src/photos
import ../../src/reports { ShownReport }

pub view ReportPhoto(report: ShownReport) {
  photo_id = report.photo_id else return

  <a class="photo" href="/photos/{photo_id}" target="_blank" rel="external">
    <img src="/photos/{photo_id}" alt="{report.tester}'s test tile" loading="lazy"/>
  </a>
}

pub view PhotoPicker(id: Text, report: ShownReport) {
  live group: Text = "{id} {report.number}"

  action attach(files: List<File>) {
    queue if running

    file = files.first() else return
    _ = await uploads.send(
      file,
      () => await Server.photos.set(id, report.number, file),
      group: @group,
    )
  }

  <uploads.DropZone on.files={attach(value)}>
    <div class="row">
      <uploads.FileButton
        class="small"
        accept="image/jpeg,image/png"
        multiple={false}
        on.files={attach(value)}
      >
        <Icon name={icons.camera}/>
        if report.photo_id is none { "Add a photo of your tile" } else { "Replace photo" }
      </uploads.FileButton>
      if report.photo_id is some(photo_id) {
        <RemoveButton id={id} number={report.number} photo_id={photo_id}/>
      }
    </div>
    <uploads.UploadList group={@group}/>
  </uploads.DropZone>
}

view RemoveButton(id: Text, number: Size, photo_id: Text) {
  live decision = calls.deciding_on(photo_id)

  <button class="small ghost" on.click={await Server.photos.remove(id, number, @decision.seen)}>
    "Remove photo"
  </button>
}
