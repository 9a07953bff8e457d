// Asks for the reason that's shown with a withdrawn recipe or a struck report.
import widgets/dialog
import ../../share/glaze { Sentence }
import ./layout { DialogButtons, Field }

// Staff are told this before their first act as a judge, in a challenge that they could still
// enter.
pub const bar_warning =
  "If you act as a judge here, you can never enter this challenge, even if you undo it."

pub view RulingDialog(
  title: Str,
  detail: Str,
  accept: Str,
  would_bar: Bool,
  on.rule: Sentence,
  on.close,
) {
  fn rule(reason: Sentence) {
    await on.rule(reason)
    await on.close()
  }

  <dialog.Dialog aria-label={title} on.close={on.close()}>
    <form on.submit={await rule(form)}>
      <h2>{title}</h2>
      <p>{detail}</p>
      if would_bar { <p class="alert warning">{bar_warning}</p> }
      <Field label="Reason, which everyone will see" name="reason" required autofocus/>
      <DialogButtons label={accept} on.cancel={on.close()}/>
    </form>
  </dialog.Dialog>
}
