// The photo that goes with a report, and the buttons with which its tester changes it.
import calls
import icons { Icon }
import uploads
import ../../src/photos
import ../../src/reports { Firing }

pub view ReportPhoto(firing: Firing) {
  photo_id = firing.photo_id else return

  <a class="photo" href="/photos/{photo_id}" target="_blank" rel="external">
    <img src="/photos/{photo_id}" alt="{firing.tester}'s test tile" loading="lazy"/>
  </a>
}

pub view PhotoPicker(id: Text, firing: Firing) {
  live group: Text = "{id} {firing.number}"

  action attach(files: List<File>) {
    queue if running

    file = files.first() else return
    _ = await uploads.send(
      file,
      () => await Server.photos.set(id, firing.number, file),
      group: @group,
    )
  }

  <uploads.DropZone on.files={attach(value)}>
    <div class="row">
      <uploads.FileButton
        class="small"
        accept="image/jpeg,image/png"
        multiple={false}
        on.files={attach(value)}
      >
        <Icon name={icons.camera}/>
        if firing.photo_id is none { "Add a photo of your tile" } else { "Replace photo" }
      </uploads.FileButton>
      if firing.photo_id is some(photo_id) {
        <RemoveButton id={id} number={firing.number} photo_id={photo_id}/>
      }
    </div>
    <uploads.UploadList group={@group}/>
  </uploads.DropZone>
}

view RemoveButton(id: Text, number: Size, photo_id: Text) {
  live decision = calls.deciding_on(photo_id)

  <button class="small ghost" on.click={await Server.photos.remove(id, number, @decision.seen)}>
    "Remove photo"
  </button>
}
