// What the branch form and the bank share: how the designer writes numbers, and why an entry was
// refused.
import browser
import widgets/toasts

// This goes by the browser's language, as Stet's own fields do. `locale` goes by the page's.
pub var has_decimal_comma = NumberFormat(window.navigator.language).format(1.5).has(',')

// A toast is in the window wherever the page is scrolled to. One with a button goes when its action
// is stopped, so reasons don't pile up. A duration of 0s has no end.
pub action refuse(reason: Text, duration: Duration = 20s) {
  restart if running

  _ = await toasts.show_with_button(reason, "OK", kind: :error, duration: duration)
}

pub fn withdraw_refusal() { refuse.stop() }
