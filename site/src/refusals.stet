// The server doesn't know its reader's time zone, so the page words the time in a refusal.
import calls { CallError }
import locale
import time
import ../../share/contest

pub fn in_local_time(refusal: CallError) -> CallError {
  if refusal.code != contest.limit_code { return refusal }
  (words, ending) = refusal.message.cut_last(' ')
  at = time.parse(ending?.strip_suffix(".") else "") else return refusal

  // This rounds up to a second, so that the time that's shown isn't too early.
  CallError { ..refusal, message: "{words} {locale.date_time(at + 999ms, time_style: :medium)}." }
}
