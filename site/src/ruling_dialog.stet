// Asks for the reason that's shown with a withdrawn entry or a struck report.
import widgets/dialog
import ../../share/glaze { Sentence }
import ./layout { DialogButtons, Field }

pub view RulingDialog(title: Str, detail: Str, accept: Str, on.rule: Sentence, on.close) {
  fn rule(reason: Sentence) {
    await on.rule(reason)
    await on.close()
  }

  <dialog.Dialog aria-label={title} on.close={on.close()}>
    <form on.submit={await rule(form)}>
      <h2>{title}</h2>
      <p>{detail}</p>
      <Field label="Reason, which everyone will see" name="reason" required autofocus/>
      <DialogButtons label={accept} on.cancel={on.close()}/>
    </form>
  </dialog.Dialog>
}
