// How things are put into words, wherever they're shown.
import locale
import ../../share/chart { Chart, Cut }
import ../../share/packing { Packing }
import ../../share/terms { Side }

// As in "Strip steaks and Filet mignon".
pub fn names_of(cuts: [Cut]) -> Text { locale.list(cuts.map(cut => Text(cut.name))) }

// As in "Strip loin + Tenderloin".
pub fn sections_text(offered: Chart, cut: Cut) -> Text {
  offered.sections_of(cut).map(section => Text(section.name)).join(" + ")
}

pub fn packing_text(packed: Packing) -> Text {
  match packed {
    :steaks(thickness, per_package) => "{thickness.title}, {per_package} per package"
    :by_weight(weight) => "{weight} lb each"
  }
}

pub fn packages_text(count: Int) -> Text { count.with_noun("package", "packages") }

// As in "Left side of tag 41, from Hill Farm".
pub fn side_text(side: Side) -> Text {
  "{if side.half is :left { "Left" } else { "Right" }} side of tag {side.tag}, from {side.farm}"
}
