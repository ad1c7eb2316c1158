// The question that Take over asks.
import widgets/dialog
import ./bowls { Bowl }

// Take over needs one of these, and only this file can make it.
pub check Consent {}

pub fn to_replace(own_cracks: Int, bowl: Bowl) -> Consent? {
  claim if result is not none { own_cracks == 0 or dialog.confirm returned true }

  if own_cracks == 0 { return Consent {} }
  cracks = own_cracks.with_noun("crack", "cracks")
  is_sure = await dialog.confirm(
    "Take over from Show me?",
    detail: "This will replace your {cracks} on {bowl.title()}. A reload makes it final.",
    accept: "Take over",
    is_destructive: true,
  )

  if is_sure { Consent {} } else { none }
}
