// How things are put into words, wherever they're shown.
import locale
import ../../share/chart { Chart, Cut }
import ../../share/money { Charge, Dollars, dollars_text }
import ../../share/packing { Packing }
import ../../share/price_rises { Rise }
import ../../share/sheet { Alteration }
import ../../share/side { Side }

// As in "Strip steaks and Filet mignon".
pub fn names_of(cuts: [Cut]) -> Text { locale.list(cuts.map(cut => Text(cut.name))) }

// As in "Strip loin + Tenderloin".
pub fn sections_text(offered: Chart, cut: Cut) -> Text {
  offered.sections_of(cut).map(section => Text(section.name)).join(" + ")
}

// As in "takes off Filet, and alters Strip". `taking_off` comes first, if any cut is lost,
// and `raising` last, if any price rises.
pub fn update_text(
  taking_off: Text?,
  verb: Str,
  altered: [Alteration],
  raising: Text? = none,
) -> Text {
  var parts = List<Text>()
  if taking_off is some(words) { parts.push(words) }

  // Several updates may have altered one cut in the same way.
  named = Set.of(altered.map(alteration_text))
  if not named.is_empty() { parts.push("{verb} {locale.list(named.keys())}") }
  if raising is some(words) { parts.push(words) }
  parts.join(", and ")
}

// As in "Arm roasts (now Shoulder steaks, back to the usual packing)".
fn alteration_text(altered: Alteration) -> Text {
  var details = List<Text>()
  if altered.new_name != altered.name { details.push("now {altered.new_name}") }
  if altered.is_repacked { details.push("back to the usual packing") }
  if details.is_empty() { altered.name } else { "{altered.name} ({details.join(", ")})" }
}

pub const customer_is_told =
  "The customer is then emailed, and asked to check the order and send it."

// As in "raises the cutting fee from $0.95 to $1.05", or none if nothing rises.
pub fn rises_text(verb: Str, rises: [Rise]) -> Text? {
  if rises.is_empty() { return none }
  named =
    rises.map(it => "{price_name(it.charge)} from {dollars_text(it.from)} to {dollars_text(it.to)}")
  "{verb} {locale.list(named)}"
}

table price_name(charge: Charge) -> Text {
  :beef            => "the beef's price"
  :cutting         => "the cutting fee"
  :slaughter       => "the slaughter fee"
  :extra(cut_name) => "the extra on {cut_name}"
}

pub fn balance_text(owed: Dollars) -> Text {
  if owed == 0 { return "Paid in full" }
  "{if owed > 0 { "Owed" } else { "In credit" }} {dollars_text(owed.abs())}"
}

pub fn packing_text(packed: Packing) -> Text {
  match packed {
    :steaks(thickness, per_package) => "{thickness.title}, {per_package} per package"
    :by_weight(weight) => "{weight} lb each"
    :whole => "Whole"
  }
}

pub fn packages_text(count: Int) -> Text { count.with_noun("package", "packages") }

// As in "Left side of tag 41, from Hill Farm".
pub fn side_text(side: Side) -> Text {
  "{if side.half is :left { "Left" } else { "Right" }} side of tag {side.tag}, from {side.farm}"
}
