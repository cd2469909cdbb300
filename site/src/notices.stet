// Tells the hosts of a refusal where the control that they used has no room to.
import widgets/toasts
import ./refusals { Refusal }
import ./wording { describe_refusal }

pub fn toast_if_refused(attempt: fn() fails Refusal) {
  attempt() catch refusal { toasts.show(describe_refusal(refusal), kind: :error) }
}
