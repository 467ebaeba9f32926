// How things are put into words, wherever they're shown.
import locale
import ../../share/chart { Chart, Cut }
import ../../share/effects { Effects }
import ../../share/money { Charge, Dollars, dollars_text }
import ../../share/packing { Packing }
import ../../share/price_rises { Rise }
import ../../share/sheet { Alteration }
import ../../share/side { Side }

// As in "Strip steaks and Filet mignon".
pub fn names_of(cuts: [Cut]) -> Text { locale.list(cuts.map(cut => Text(cut.name))) }

// As in "Strip loin + Tenderloin".
pub fn sections_text(offered: Chart, cut: Cut) -> Text {
  offered.sections_of(cut).map(section => Text(section.name)).join(" + ")
}

// Where an update's or a correction's effects are told. A warning comes before they've happened.
pub table Voice | alters: Str | raises: Str {
  warning       | "alters"    | "raises"
  history       | "altered"   | "raised"
  notice        | "altered"   | "raised"
}

table Voice.takes_off(self, names: Str) -> Text {
  :warning | _ => "takes off {names}"
  :history | _ => "took off {names}"
  :notice  | _ => "took {names} off this order"
}

// As in "takes off Filet, and alters Strip, and raises the cutting fee from $0.95 to $1.05".
pub fn effects_text(done: Effects, voice: Voice) -> Text? {
  and_also(cuts_text(done, voice), rises_text(done.rises, voice))
}

// The part of that about cuts, or none if no cut is lost or altered.
pub fn cuts_text(done: Effects, voice: Voice) -> Text? {
  lost = done.lost_cuts

  // Several updates may have altered one cut in the same way.
  altered = Set.of(done.altered_cuts.map(alteration_text)).keys()
  and_also(
    if lost.is_empty() { none } else { voice.takes_off(locale.list(lost)) },
    if altered.is_empty() { none } else { "{voice.alters} {locale.list(altered)}" },
  )
}

// Whichever of two clauses there are.
pub fn and_also(first: Text?, second: Text?) -> Text? {
  match (first, second) {
    (some(one), some(other)) => "{one}, and {other}"
    (some(_), none) => first
    (none, _) => second
  }
}

// As in "Arm roasts (now Shoulder steaks, back to the usual packing)".
fn alteration_text(altered: Alteration) -> Text {
  var details = List<Text>()
  if altered.new_name != altered.name { details.push("now {altered.new_name}") }
  if altered.is_repacked { details.push("back to the usual packing") }
  if details.is_empty() { altered.name } else { "{altered.name} ({details.join(", ")})" }
}

pub const customer_is_told =
  "The customer is then emailed, and asked to check the order and send it."

// As in "raises the cutting fee from $0.95 to $1.05", or none if nothing rises.
pub fn rises_text(rises: [Rise], voice: Voice) -> Text? {
  if rises.is_empty() { return none }
  named =
    rises.map(it => "{price_name(it.charge)} from {dollars_text(it.from)} to {dollars_text(it.to)}")
  "{voice.raises} {locale.list(named)}"
}

table price_name(charge: Charge) -> Text {
  :beef            => "the beef's price"
  :cutting         => "the cutting fee"
  :slaughter       => "the slaughter fee"
  :extra(cut_name) => "the extra on {cut_name}"
}

pub fn balance_text(owed: Dollars) -> Text {
  if owed == 0 { return "Paid in full" }
  "{if owed > 0 { "Owed" } else { "In credit" }} {dollars_text(owed.abs())}"
}

pub fn packing_text(packed: Packing) -> Text {
  match packed {
    :steaks(thickness, per_package) => "{thickness.title}, {per_package} per package"
    :by_weight(weight) => "{weight} lb each"
    :whole => "Whole"
  }
}

pub fn packages_text(count: Int) -> Text { count.with_noun("package", "packages") }

// As in "Left side of tag 41, from Hill Farm".
pub fn side_text(side: Side) -> Text {
  "{if side.half is :left { "Left" } else { "Right" }} side of tag {side.tag}, from {side.farm}"
}
