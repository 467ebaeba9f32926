// A name is the same name however it was typed or pasted, wherever two mustn't be the same.
import ../share/chart { Chart, Cut, Section, small_chart, steaks }
import ../share/measures { Name }
import ../share/side { Side }
import ./chart_edits { with_cut, with_section }
import ./order { side_tagged }
import ./state { side_key }

table Gap  | text: Str {
  space    | " "
  two      | "  "
  no_break | "\u{a0}"
  tab      | "\t"
  mixed    | " \u{200b}\u{2009}"
}

table Unseen  | text: Str {
  nothing     | ""
  zero_width  | "\u{200b}"
  soft_hyphen | "\u{ad}"
  direction   | "\u{200e}"
}

// A phone or a tablet types the curly ones.
table Apostrophe | text: Str {
  straight       | "'"
  closing        | "’"
  opening        | "‘"
}

data Typing { gap: Gap, unseen: Unseen, apostrophe: Apostrophe, is_padded: Bool, is_upper: Bool }

fn Typing.name(self, words: Str) -> Name {
  edge = if @is_padded { @gap.text } else { "" }
  body = words.replace(" ", @gap.text).replace("'", "{@apostrophe.text}{@unseen.text}")
  typed = "{@unseen.text}{edge}{body}{edge}"
  Name.of(if @is_upper { typed.upper_ascii() } else { typed }) else panic("that's a name")
}

// Whether the two are taken for one name as a farm, a tag, a cut and a section.
fn clashes(one: Name, other: Name) -> List<Bool> {
  side = side_tagged("41")
  neck = Section { id: "neck", name: one, primal: :chuck, share: 1 }
  cut = steaks("first", ["shoulder"], 1, 1)
  offered = with_cut(with_section(small_chart, neck), Cut { ..cut, name: one })
  [
    side_key(Side { ..side, farm: one }) == side_key(Side { ..side, farm: other }),
    side_key(Side { ..side, tag: one }) == side_key(Side { ..side, tag: other }),
    is_cut_name_taken(offered, Cut { ..cut, id: "second", name: other }),
    is_section_name_taken(offered, Section { ..neck, id: "second", name: other }),
  ]
}

fn is_cut_name_taken(offered: Chart, cut: Cut) -> Bool {
  _ = with_cut(offered, cut) catch refusal { return refusal.field == "name" }
  false
}

fn is_section_name_taken(offered: Chart, section: Section) -> Bool {
  _ = with_section(offered, section) catch refusal { return refusal.field == "name" }
  false
}

test "names that read the same are the same" (first: Typing, second: Typing) {
  words = "Baker's Top 41"
  expect clashes(first.name(words), second.name(words)) == [true, true, true, true]
}

test "names that read differently are different" (first: Typing, second: Typing) {
  other = each("Baker's Top 14", "Baker's Top 4 1", "Baker's Tip 41", "Baker's Top", "Top 41")
  expect clashes(first.name("Baker's Top 41"), second.name(other)) == [false, false, false, false]
}
