// The yes-or-no questions that come before the player loses any cracks.
import widgets/dialog
import ./bowls { Bowl }
import ./kiln/label { Label }

// Take over needs one of these, and only this file can make it.
pub check Consent {}

pub fn consent_to_take_over(own_cracks: Int, bowl: Bowl) -> Consent? {
  claim if result is not none { own_cracks == 0 or dialog.confirm returned true }

  if own_cracks == 0 { return Consent {} }
  cracks = own_cracks.with_noun("crack", "cracks")
  is_sure = await dialog.confirm(
    "Take over from Show me?",
    detail: "This will replace your {cracks} on {bowl.title()}. A reload makes it final.",
    accept: "Take over",
    is_destructive: true,
  )

  if is_sure { Consent {} } else { none }
}

pub fn agrees_to_give_away(label: Label) -> Bool {
  await dialog.confirm(
    "Give away {label.title()}?",
    detail: "Its piece and its cracks will be gone. You can always fire the same bowl again.",
    accept: "Give away",
    is_destructive: true,
  )
}
